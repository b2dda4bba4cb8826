import random
import test_tabs { BrowserTab, css, open_tab }
import ./rules/bank { Shop }
import ./viewing {
  await_result, enter_plan, label, open_workshop, spare_timber, take_commission,
  wait_out_double_tap,
}

with test_tabs

// Puts a finger on a slider, at a fraction of the way along it, and moves it through these offsets.
fn stroke(tab: BrowserTab, slider: Str, along: F64, path: [(F64, F64)]) {
  box = tab.bounding_box(slider)
  (x, y) = (8.0 + (box.width - 16.0) * along, box.height / 2.0)
  tab.finger_down(slider, x, y)

  // The slider may scroll away, so the moves are measured from the dialog. They stop at its edges.
  paper = tab.bounding_box(css("dialog"))
  for (dx, dy) in path {
    across = (box.x - paper.x + x + dx).clamp(1.0, paper.width - 1.0)
    tab.finger_move(css("dialog"), across, min(box.y - paper.y + y + dy, paper.height - 1.0))
  }
}

fn list_top(tab: BrowserTab) -> F64 { tab.bounding_box(label(:painter, 0)).y }

test "a swipe up from a slider scrolls the plans, and the typed banks still win" {
  set_time_limit(8m)
  tab = open_workshop(390, 780)
  take_commission(tab, "Village fair")
  tab.tap("Plans")
  enter_plan(tab, "22220/33000")
  top = list_top(tab)
  stroke(tab, label(:painter, 1), 0.0, [(0.0, -100.0)])
  tab.finger_up()
  expect list_top(tab) < top - 50.0
  expect tab.value("Plan") == "22220/33000"

  for target in ["Close", "Gallop", "Start"] { tab.tap(target) }
  expect await_result(tab)
    == ["Won", "9 washes (goal: 10 or fewer)", "0 tea breaks (goal: 1 or fewer)"]
}

test "a swipe from a slider builds nothing, but a drag along one or a tap on it does" {
  set_time_limit(8m)
  tab = open_workshop(390, 780)
  tab.tap("Plans")
  top = list_top(tab)
  stroke(tab, label(:painter, 0), 1.0, [(0.0, -100.0)])
  tab.finger_up()
  expect list_top(tab) < top - 50.0
  expect tab.value("Plan") == "04440/03300" and spare_timber(tab) == "15 stalls to build"

  stroke(tab, label(:painter, 3), 1.0, [(0.0, 150.0)])
  tab.finger_up()
  expect list_top(tab) == top

  // The lane follows the finger, and doesn't wait for it to lift.
  stroke(tab, label(:painter, 1), 0.5, [(130.0, 0.0)])
  expect tab.value("Plan") == "08440/03300"
  tab.finger_up()
  expect tab.value("Plan") == "08440/03300"

  stroke(tab, label(:painter, 2), 0.0, [])
  tab.finger_up()
  expect tab.value("Plan") == "08040/03300"
}

// Taps whichever slider is in the middle of the list with a second finger.
fn join_in(tab: BrowserTab) {
  seen = tab.bounding_boxes(css("[type=range]")).first_where(box => box.y > 600.0)
    else panic("the list is out of view")
  tab.finger_down(css("dialog"), 250.0, seen.y + 12.0 - 390.0, finger: 2)
  tab.finger_up(2)
}

// Each swipe starts on a row's slider or its button. The finger may wobble sideways before it sets
// off, and stray afterward, and another may land while the list is moving.
test "a touch that scrolls the plans never changes a lane, even for a moment" {
  set_time_limit(8m)
  var dice = random.new(each(0..3)), scrolls = 0
  tab = open_tab("/")
  tab.resize(390, 780)
  tab.press("b")
  for _ in 0..24 {
    // Any change of length would refresh the field.
    tab.type("Plan", "half a plan")
    slider = label(Shop.all[dice.below(2)], dice.below(5))
    start = if dice.chance(0.15) { "Hurry {slider}" } else { slider }
    tab.focus(start)
    (before, length, top) = (tab.screen(), tab.value(slider), list_top(tab))
    rise = if dice.chance(0.5) or tab.bounding_box(start).y > 640.0 { -120.0 } else { 120.0 }
    wobble = if dice.chance(0.5) { dice.float() * 28.0 - 14.0 } else { 0.0 }
    (slant, stray) = (dice.float() * 220.0 - 110.0, dice.float() * 400.0 - 200.0)
    stroke(tab, start, dice.float(), [(wobble, 0.0), (slant, rise), (stray, rise)])
    has_scrolled = list_top(tab) != top
    if has_scrolled and dice.chance(0.4) { join_in(tab) }
    tab.finger_up()

    // A list that's at its end can't move. After a wobble, the browser may see a drag instead.
    scrolls += Int(has_scrolled)
    if has_scrolled or wobble == 0.0 {
      expect tab.value("Plan") == "half a plan" and tab.value(slider) == length
      expect tab.screen() == before
    }
  }

  expect scrolls >= 12
}

test "a second finger that lands on a slider while the list is scrolling builds nothing" {
  set_time_limit(2m)
  tab = open_tab("/")
  tab.resize(390, 780)
  tab.press("b")
  stroke(tab, label(:painter, 1), 0.5, [(0.0, -each(20.0, 100.0))])
  join_in(tab)
  tab.finger_move(css("dialog"), 100.0, 100.0)
  tab.finger_up()
  expect tab.value("Plan") == "04440/03300"
}

// A test's list doesn't coast after a flick, so the wheel moves it.
test "a finger that lands on a slider while the list is still moving builds nothing" {
  set_time_limit(2m)
  tab = open_tab("/")
  tab.resize(390, 780)
  tab.press("b")
  top = list_top(tab)
  stroke(tab, label(:painter, 1), 1.0, [])
  tab.scroll_by(css(".banks"), 0.0, 4.0)
  tab.finger_up()
  expect list_top(tab) < top and tab.value("Plan") == "04440/03300"
  expect tab.value(label(:painter, 1)) == "4"
}

test "a mouse sets a slider as it comes down and as it's dragged, and keys work after a swipe" {
  set_time_limit(2m)
  tab = open_tab("/")
  tab.resize(390, 780)
  tab.press("b")
  slider = label(:painter, 1)
  tab.point_at(slider, 8.0, 12.0)
  tab.pointer_down()
  expect tab.value("Plan") == "00440/03300"
  tab.point_at(slider, 262.0, 12.0)
  expect tab.value("Plan") == "08440/03300"
  tab.pointer_up()

  stroke(tab, slider, 0.0, [(0.0, -40.0)])
  tab.finger_up()
  tab.press_in(slider, "left")
  expect tab.value("Plan") == "07440/03300"
}

test "a slider shows the lane's true length once a finger's tap or drag has been refused" {
  set_time_limit(2m)
  tab = open_tab("/")
  tab.resize(390, 780)
  take_commission(tab, "Village fair")
  tab.tap("Plans")
  for lane in 0..2 {
    stroke(tab, label(:painter, lane), 1.0, [])
    tab.finger_up()
  }

  expect tab.value("Plan") == "84100/00100" and tab.value(label(:painter, 1)) == "4"

  // Each of these taps, and the drag after them, may land where a button has just been.
  for target in ["Close", "Start", "Plans"] {
    wait_out_double_tap()
    tab.tap(target)
  }

  wait_out_double_tap()
  stroke(tab, label(:painter, 0), 0.9, [(-180.0, 0.0)])
  tab.finger_up()
  expect tab.value("Plan") == "84100/00100" and tab.value(label(:painter, 0)) == "8"
}
