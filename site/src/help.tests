import test_tabs { css, open_tab, role }

with test_tabs

test "the help explains the shops, the banks, the timber and the commissions" {
  tab = open_tab("/")
  tab.press("?")
  expect tab.has_text(role(:dialog), "wash his gun at every change of color")
  expect tab.has_text(role(:dialog), "The day isn’t saved")
  expect tab.has_text(role(:dialog), "type or paste a plan such as 33200/33000 into the Plan field")
  expect tab.has_text(role(:dialog), "The bar shows the newest herd that each shop has begun")
  expect tab.has_text(role(:dialog), "Stragglers are still charged to their own herd")
  expect tab.has_text(role(:dialog), "Every herd earns timber, up to 60 stalls in all.")
  expect tab.has_text(role(:dialog), "To win its rosette, meet both goals.")
  expect tab.has_text(
    role(:dialog),
    "More lanes put more horses in front, where they can fall overdue and force a wash.",
  )
}

test "the help's key has each color beside its mark, in the order of the wheel" {
  tab = open_tab("/")
  tab.click("Help")
  expect tab.texts(css(".key li")) == ["cherry", "buttercup", "fern", "cornflower", "plum", "snow"]
  drawings = List.filled_by(6, k => ".key li:nth-child({k + 1}) svg")
  expect drawings.map(svg => tab.name_of(css(svg)))
    == ["heart", "star", "tree", "moon", "ball", "cross"]
  expect Set.of(drawings.filter_map(svg => tab.attribute(css("{svg} polygon"), "points"))).size == 6
}
