import test_tabs { BrowserTab, css, open_tab, wait }
import ./viewing { open_workshop, take_commission }

with test_tabs

// Reads the bar's horses back into letters, by the paints, the key's marks and the plumes.
fn read_order(tab: BrowserTab) -> Text {
  paints = ["229 51 63", "255 198 41", "53 177 90", "53 133 238", "157 79 208", "247 248 255"]
  tab.click("Help")
  key = List.filled_by(6, k => tab.attribute(css(".key li:nth-child({k + 1}) polygon"), "points"))
  tab.click("Close")

  List
    .filled_by(tab.count(css(".order li")), k => {
      horse = ".order li:nth-child({k + 1})"
      color = key.find(tab.attribute(css("{horse} polygon"), "points")) else panic("it has no mark")
      expect tab.attribute(css("{horse} path[fill]"), "fill") == "rgb({paints[color]})"
      "{Char((if tab.count(css("{horse} .plume")) == 1 { "RYGBPW" } else { "rygbpw" })[color])}"
    })
    .join("")
}

test "the bar shows a commission's horses in order, with their colors, marks and plumes" {
  tab = open_tab("/")
  for (title, horses) in [
    ("Snow and strays", "wWPWwwwwwWWwwRWwwGwPWRwRwwwwWwGWPWwWGwwRwwGwwPww"),
    ("Village fair", "byYyRRRbRbybbybbRYbYbyRyRRRRBRYbYybbYRRybbYRbYRR"),
    ("Royal parade", "wPwPPwPPBwwwwBPwwPBPBBBwPPBwBBwwPBwPwPPBBBwPPPwP"),
    ("Restless circus", "pYpRRgRYYggppYRpgRYYYYggRRYpYYPpRYpRpRRYgggRYRgR"),
    ("Rainbow", "bWygRggWyRWbbWygyRgRRPbPbbRWbgPPPyygWRRWWbPgyPPy"),
    ("Nursery", "gGBGwywywGGyyBGywByBGByBywwwGwBGBGgGBwyByyBwyBww"),
  ] {
    take_commission(tab, title)
    expect tab.texts(css(".brief h2")) == [title] and read_order(tab) == horses
  }

  expect tab.name_of(css(".order li:nth-child(2) svg")) == "No. 2: fern, elaborate"
}

test "all of the horses and both buttons are in view, and leave the picture half the window" {
  (width, height) = each((1280, 760), (390, 780))
  tab = open_tab("/")
  tab.resize(width, height)
  take_commission(tab, "Restless circus")
  expect tab.bounding_box(css("canvas")).height > F64(height) / 2.0
  for part in [
    css(".order li:first-child"),
    css(".order li:last-child"),
    css(".actions"),
    css(".timber"),
  ] {
    box = tab.bounding_box(part)
    expect box.width >= 20.0 and box.x >= 0.0 and box.x + box.width <= F64(width)
    expect box.y + box.height <= F64(height)
  }
}

test "the horses that have been carved are dimmed" {
  set_time_limit(8m)
  tab = open_workshop()
  take_commission(tab, "Village fair")
  expect tab.count(css(".carved")) == 0
  tab.click("Start")
  wait(1.5s)
  expect tab.count(css(".carved")) == 2 and tab.count(css(".carved:nth-child(-n+2)")) == 2
}
