import test_tabs { BrowserTab, css, open_tab, wait }
import ./viewing {
  await_result, click_and_wait, is_in_window, open_workshop, read_ledger, spare_timber,
  take_commission,
}

with test_tabs

// Reads the bar's horses back into letters, by the paints, the key's marks and the plumes.
fn read_order(tab: BrowserTab) -> Text {
  paints = ["229 51 63", "255 198 41", "53 177 90", "53 133 238", "157 79 208", "247 248 255"]
  click_and_wait(tab, "Help")
  key = List.filled_by(6, k => tab.attribute(css(".key li:nth-child({k + 1}) polygon"), "points"))
  click_and_wait(tab, "Close")

  List
    .filled_by(tab.count(css(".order li")), k => {
      horse = ".order li:nth-child({k + 1})"
      color = key.find(tab.attribute(css("{horse} polygon"), "points")) else panic("it has no mark")
      expect tab.attribute(css("{horse} path[fill]"), "fill") == "rgb({paints[color]})"
      "{Char((if tab.count(css("{horse} .plume")) == 1 { "RYGBPW" } else { "rygbpw" })[color])}"
    })
    .join("")
}

test "the bar shows a commission's horses in order, with their colors, marks and plumes" {
  set_time_limit(2m)
  tab = open_tab("/")
  for (title, horses) in [
    ("Snow and strays", "wWPWwwwwwWWwwRWwwGwPWRwRwwwwWwGWPWwWGwwRwwGwwPww"),
    ("Village fair", "byYyRRRbRbybbybbRYbYbyRyRRRRBRYbYybbYRRybbYRbYRR"),
    ("Royal parade", "wPwPPwPPBwwwwBPwwPBPBBBwPPBwBBwwPBwPwPPBBBwPPPwP"),
    ("Restless circus", "pYpRRgRYYggppYRpgRYYYYggRRYpYYPpRYpRpRRYgggRYRgR"),
    ("Rainbow", "bWygRggWyRWbbWygyRgRRPbPbbRWbgPPPyygWRRWWbPgyPPy"),
    ("Nursery", "gGBGwywywGGyyBGywByBGByBywwwGwBGBGgGBwyByyBwyBww"),
  ] {
    take_commission(tab, title)
    expect tab.texts(css(".brief h2")) == [title] and read_order(tab) == horses
  }

  expect tab.name_of(css(".order li:nth-child(2) svg")) == "No. 2: fern, elaborate"
}

test "all of the horses and both buttons are in view, and leave the picture half the window" {
  set_time_limit(2m)
  (width, height) = each((1280, 760), (390, 780))
  tab = open_tab("/")
  tab.resize(width, height)
  take_commission(tab, "Restless circus")
  expect tab.bounding_box(css("canvas")).height > F64(height) / 2.0
  for part in [
    css(".order li:first-child"),
    css(".order li:last-child"),
    css(".actions"),
    css(".timber"),
  ] {
    box = tab.bounding_box(part)
    expect box.width >= 20.0 and is_in_window(box, width, height)
  }
}

test "the horses that have been carved are dimmed" {
  set_time_limit(8m)
  tab = open_workshop()
  take_commission(tab, "Village fair")
  expect tab.count(css(".carved")) == 0
  tab.click("Start")
  wait(1.5s)
  expect tab.count(css(".carved")) == 2 and tab.count(css(".carved:nth-child(-n+2)")) == 2
}

// Presses Tab until this has the focus, and then presses the key.
fn reach(tab: BrowserTab, target: Str, key: Str = "enter") {
  for _ in 0..40 {
    if tab.is_focused(target) { return tab.press(key) }
    tab.press("tab")
  }

  panic("Tab doesn't reach {target}")
}

test "a commission can be taken, planned, started, tried again and left by the keyboard alone" {
  set_time_limit(2m)
  tab = open_tab("/")
  tab.press("c")
  reach(tab, "Take Nursery")
  tab.press("b")
  reach(tab, "Painter’s bank, lane 1", "right")
  tab.press("escape")
  reach(tab, "Start")
  expect spare_timber(tab) == "17 stalls left over" and tab.is_focused("Try again")
  tab.press("enter")
  expect spare_timber(tab) == "17 stalls to build"
  reach(tab, "Back to the day")
  expect spare_timber(tab) == "15 stalls to build"
  tab.press("c")
  expect tab.is_visible("Take Nursery")
}

test "a commission can be played by a finger on a phone" {
  set_time_limit(8m)
  tab = open_workshop(390, 780)
  for target in ["Commissions", "Take Village fair", "Gallop"] { tab.tap(target) }
  wait(200ms)

  // A phone shows the workshop's full height, about 22 units from its left. This is the third stall
  // of the painter's first lane.
  canvas = tab.bounding_box(css("canvas"))
  scale = canvas.height / 22.2
  tab.finger_down(css("canvas"), canvas.width / 2.0 - 3.9 * scale, 5.5 * scale)
  tab.finger_up()
  tab.tap("Start")
  _ = await_result(tab)
  expect not tab.overflows_horizontally(css(".bar"))
  expect read_ledger(tab)[0].starts_with("1 | 30100/00100 |")
  tab.tap("Back to the day")
  expect tab.texts(css(".washes")) == ["13 washes"]
}

test "nothing that a person does in a commission breaks the page" {
  set_time_limit(2m)
  tab = open_tab("/")
  take_commission(tab, "Royal parade")
  tab.run_random_steps(40)
}
