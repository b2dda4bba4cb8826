import shading { vec2 }
import test_tabs { BoundingBox, BrowserTab, css, open_tab, role, wait }
import ./viewing {
  is_in_window, label, lanes_of, lanes_shown, look, open_workshop, read_lanes, set_plan,
  shows_stall, take_commission, tap, tap_twin,
}
import ./world/target
import ./world/world { World }

with test_tabs

test "the plans build lanes, as far as the timber goes, and leave a way through" {
  tab = open_tab("/")
  tab.click("Plans")
  tab.type("Painter’s bank, lane 1", "8")
  tab.type("Saddlers’ bank, lane 2", "0")
  tab.type("Saddlers’ bank, lane 3", "0")
  tab.type("Painter’s bank, lane 5", "8")
  tab.type("Painter’s bank, lane 2", "8")
  expect lanes_shown(tab) == "88448/00100"
  tab.type("Painter’s bank, lane 3", "8")
  expect lanes_shown(tab) == "88448/00100" and tab.value("Painter’s bank, lane 3") == "4"
  expect tab.has_text(role(:dialog), "timber for 0 more stalls")
}

test "the plans leave both banks in view wherever the player had zoomed, and give that view back" {
  set_time_limit(8m)
  (width, height) = each((1280, 760), (390, 780), (844, 390))
  tab = open_workshop(width, height)
  tab.scroll_by(css("canvas"), 0.0, -600.0)
  zoomed = tab.bounding_box(css(".washes"))
  tab.click("Plans")
  for (lane, stalls) in [
    ("Painter’s bank, lane 1", [vec2(20.55, 5.25), vec2(19.1, 5.25), vec2(18.07, 5.25)]),
    ("Saddlers’ bank, lane 5", [vec2(17.02, 17.3), vec2(18.47, 17.3), vec2(19.92, 17.3)]),
  ] {
    look(tab)
    expect not stalls.any(at => shows_stall(tab, at))
    tab.type(lane, "3")
    look(tab)
    expect stalls.all(at => shows_stall(tab, at))
  }

  tab.click("Close")
  wait(200ms)
  expect tab.bounding_box(css(".washes")) == zoomed and tab.is_focused("Plans")
}

test "the plans take the lower half of a square window, and the right half of a wider one" {
  set_time_limit(8m)
  tab = open_workshop(700, 700)
  (paper, picture) = (css("dialog"), css("canvas"))
  tab.click("Plans")
  expect tab.bounding_box(paper) == BoundingBox { x: 0.0, y: 350.0, width: 700.0, height: 350.0 }
  expect tab.bounding_box(picture) == BoundingBox { x: 0.0, y: 0.0, width: 700.0, height: 350.0 }

  tab.resize(701, 700)
  expect tab.bounding_box(paper) == BoundingBox { x: 350.5, y: 0.0, width: 350.5, height: 700.0 }
  expect not tab.bounding_box(paper).overlaps(tab.bounding_box(picture))
}

test "the keyboard can read a front horse's order, and hurry it" {
  tab = open_tab("/")
  horse = World(1).workshop.line.painter_bank.lanes[3].horses[0]
  ticket = "No. {horse.serial + 1}: {horse.ordered.name}, {horse.tack.name}"
  tab.press("b")
  expect tab.is_visible(ticket)
  tab.press_in("Hurry Painter’s bank, lane 4", "enter")
  expect tab.is_visible("{ticket}, overdue")
}

test "whatever a tap can do to the banks, the keyboard can do too" {
  set_time_limit(8m)
  (tab, opening) = (open_tab("/"), World(1))
  targets =
    Set.of(List.filled_by(76 * 44, k => target.find(opening, vec2(F32(k % 76), F32(k / 76)) / 2)))
  for tapped in targets {
    var twin = copy opening
    tap_twin(edit twin, tapped)
    if lanes_of(twin) == lanes_of(opening) { continue }

    tab.reload()
    tab.press("b")
    match tapped {
      :knob(shop, lane) => tab.press_in(label(shop, lane), "left")
      :plot(shop, lane, stalls) => tab.type(label(shop, lane), "{stalls}")
      :horse(serial) => for shop in Shop.all {
        lanes = opening.workshop.line.bank(shop).lanes
        lane =
          lanes.find_where(lane => lane.horses.any(horse => horse.serial == serial)) else continue
        tab.press_in("Hurry {label(shop, lane)}", "enter")
      }
      :nothing => {}
    }

    tab.press("escape")
    expect read_lanes(tab) == lanes_of(twin)
  }
}

// No message covers any of the plans, and the whole of the newest is in the window.
fn expect_clear_of_messages(tab: BrowserTab, width: Int, height: Int) {
  (paper, messages) = (tab.bounding_box(css("dialog")), tab.bounding_boxes(css(".toast")))
  expect not messages.any(message => message.overlaps(paper))
  newest = messages.last() else panic("there's no message")
  expect is_in_window(newest, width, height)
}

test "two messages that come together leave the plans free to use on a phone" {
  set_time_limit(8m)
  (width, height) = each((320, 568), (390, 780), (844, 390))
  tab = open_workshop(width, height)
  for target in ["Gallop", "Plans"] { tab.tap(target) }
  tab.type("Plan", "44440/33300")
  wait(9.5s)
  expect tab.count(css(".toast")) == 2
  expect tab.texts(css(".toast"))[1].starts_with("Village fair saddled")
  expect_clear_of_messages(tab, width, height)

  tab.tap("Build")
  expect lanes_shown(tab) == "44440/33300"
  tab.tap("Close")
  expect tab.count(css("dialog")) == 0
}

test "however many messages come, in whatever window, none covers the plans, and each can go" {
  set_time_limit(8m)
  is_day = each(true, false)
  tab = open_workshop()
  if not is_day {
    take_commission(tab, "Village fair")
    tab.click("Start")
    wait(5s)
    tab.click("Pause")
  }

  // The day refuses a lane for want of timber, and the commission has the longest message of all.
  for count in 1..=4 {
    tab.resize(1520, 1000)
    wait(200ms)
    if is_day and count == 1 { set_plan(tab, "55550/44410") }
    tap(tab, vec2(16.5, 10.7))
    tab.press("b")
    expect tab.count(css(".toast")) == min(count, 3)
    for width in [320, 390, 568, 640, 641, 844, 1280] {
      for height in [320, 390, 568, 600, 601, 780, 1024] {
        tab.resize(width, height)
        expect_clear_of_messages(tab, width, height)
      }
    }

    tab.press("escape")
  }

  tab.press("b")
  tab.resize(320, 320)
  for left in reverse 0..3 {
    // Each × takes the last one's place, where a quick second tap would be ignored as a double.
    wait(600ms)
    tab.tap(css(".toast:last-child button"))
    expect tab.count(css(".toast")) == left and tab.count(css("dialog")) == 1
  }
}
