import test_tabs { BoundingBox, BrowserTab, css, open_tab, wait }
import ./viewing {
  await_result, enter_plan, label, lanes_shown, open_workshop, read_lanes, read_ledger,
  spare_timber, take_commission, tap,
}
import ./world/layout

with test_tabs

type Pointer = finger | mouse

fn middle_of(tab: BrowserTab, target: Str) -> Spot {
  box = tab.bounding_box(target)
  Spot { x: box.x + box.width / 2.0, y: box.y + box.height / 2.0 }
}

fn put_down(tab: BrowserTab, pointer: Pointer, at: Spot) {
  // An open paper's backdrop fills the window, and counts as part of it.
  surface = css(if tab.count(css("dialog")) == 1 { "dialog" } else { "html" })
  box = tab.bounding_box(surface)
  match pointer {
    :finger => tab.finger_down(surface, at.x - box.x, at.y - box.y)
    :mouse => {
      tab.point_at(surface, at.x - box.x, at.y - box.y)
      tab.pointer_down()
    }
  }
}

fn lift(tab: BrowserTab, pointer: Pointer) {
  match pointer {
    :finger => tab.finger_up()
    :mouse => tab.pointer_up()
  }
}

// Taps or clicks whatever is there.
fn tap_at(tab: BrowserTab, pointer: Pointer, at: Spot) {
  put_down(tab, pointer, at)
  lift(tab, pointer)
}

fn tap_twice(tab: BrowserTab, pointer: Pointer, button: Str, gap: Duration = 200ms) {
  at = middle_of(tab, button)
  tap_at(tab, pointer, at)
  wait(gap)
  tap_at(tab, pointer, at)
}

test "a double tap on Back to the day resumes the day as it stood" {
  set_time_limit(8m)
  (width, height) = each((390, 780), (360, 740), (375, 667))
  tab = open_workshop(width, height)
  take_commission(tab, "Village fair")
  wait(1s)
  tap_twice(tab, :finger, "Back to the day")
  expect tab.count(css(".brief")) == 0
  expect read_lanes(tab) == "04440/03300" and spare_timber(tab) == "15 stalls to build"
}

test "a double tap on Close closes the plans, and builds nothing" {
  set_time_limit(8m)
  (width, height) = each((390, 780), (360, 740), (412, 840))
  tab = open_workshop(width, height)
  tab.tap("Plans")
  wait(1s)
  tap_twice(tab, :finger, "Close")
  expect read_lanes(tab) == "04440/03300" and spare_timber(tab) == "15 stalls to build"
}

test "a double tap on Plans opens them, and builds nothing" {
  set_time_limit(8m)
  (width, height) = each((390, 780), (360, 740), (844, 390))
  tab = open_workshop(width, height)
  tap_twice(tab, :finger, "Plans")
  expect tab.value("Plan") == "04440/03300"
  expect lanes_shown(tab) == "04440/03300"
}

test "a double click on Take opens a commission with a stall in each bank" {
  set_time_limit(8m)
  tab = open_workshop(390, 780)
  tab.click("Commissions")
  wait(1s)
  if each(true, false) {
    tab.double_click("Take Village fair")
  } else {
    tap_twice(tab, :mouse, "Take Village fair")
  }

  expect tab.is_visible("Start")
  expect read_lanes(tab) == "00100/00100" and spare_timber(tab) == "12 stalls to build"
}

test "a tap where Back to the day was a second ago builds" {
  set_time_limit(8m)
  tab = open_workshop(390, 780)
  take_commission(tab, "Village fair")
  wait(1s)
  tap_twice(tab, :finger, "Back to the day", gap: 1s)
  expect read_lanes(tab) == "04440/03308" and spare_timber(tab) == "7 stalls to build"
}

test "quick clicks on the picture each build, just after a paper has been closed" {
  set_time_limit(8m)
  tab = open_workshop(1280, 760)
  tab.click("Help")
  wait(1s)
  tab.click("Close")
  for (stall, timber) in [(2, 12), (4, 10)] {
    wait(100ms)
    tap(tab, layout.place(layout.stall(:painter, stall), 0))
    expect spare_timber(tab) == "{timber} stalls to build"
  }

  expect read_lanes(tab) == "54440/03300" and spare_timber(tab) == "10 stalls to build"
}

// What the page can be showing, each with the buttons that it adds.
table Screen  | buttons: Str {
  day         | ".bar button"
  message     | ".toast button"
  planning    | ".actions button"
  started     | ".actions button"
  commissions | "dialog button"
  plans       | "dialog button"
  ledger      | "dialog header button"
  help        | "dialog button"
}

// This starts afresh, and leaves no tap's half second running.
fn show(tab: BrowserTab, screen: Screen) {
  tab.reload()
  wait(200ms)
  match screen {
    :day => {}
    :planning | :started | :message => {
      tab.press("c")
      tab.press_in("Take Village fair", "enter")
      if screen != :planning { tab.press_in("Start", "enter") }
    }
    :commissions => tab.press("c")
    :plans => tab.press("b")
    :ledger => tab.press("l")
    :help => tab.press("?")
  }

  wait(300ms)

  // In any window this is a chalk + in the painter's bank, where it's too late to build.
  if screen == :message {
    canvas = tab.bounding_box(css("canvas"))
    tab.finger_down(css("canvas"), canvas.width / 2.0 - canvas.height * 0.2, canvas.height * 0.47)
    tab.finger_up()
  }
}

// All that a tap could change: what the page says, the speed, the focus and the banks.
fn state_of(tab: BrowserTab) -> List<Text> {
  said = tab.texts(css(".bar, dialog, .toast, [aria-pressed=true], :focus"))
  if tab.count(css("dialog")) == 1 { said } else { said + [read_lanes(tab)] }
}

// Its middle, and just inside each of its edges.
fn spots_in(box: BoundingBox) -> List<Spot> {
  (x, y) = (box.x + box.width / 2.0, box.y + box.height / 2.0)
  [
    Spot { x, y },
    Spot { x: box.x + 2.0, y },
    Spot { x: box.x + box.width - 2.0, y },
    Spot { x, y: box.y + 2.0 },
    Spot { x, y: box.y + box.height - 2.0 },
  ]
}

// A button that stays is pressed again, which changes nothing more, unless it sorts the ledger.
test "more taps where a button was change nothing, whichever button it was, in whatever window" {
  set_time_limit(15m)
  (pointer, width, height) = each(
    (Pointer.finger, 320, 568),
    (Pointer.finger, 390, 780),
    (Pointer.finger, 844, 390),
    (Pointer.mouse, 1280, 760),
  )
  tab = open_workshop(width, height)
  for screen in Screen.all {
    show(tab, screen)
    frame = tab.bounding_box(css(if tab.count(css("dialog")) == 1 { "dialog" } else { "html" }))
    in_view = tab.bounding_boxes(css(screen.buttons))
      .filter(box => box.y + box.height <= frame.y + frame.height)
    expect not in_view.is_empty()
    for k, box in in_view {
      if k > 0 { show(tab, screen) }
      tap_at(tab, pointer, spots_in(box)[0])
      wait(200ms)
      after_one = state_of(tab)
      for at in spots_in(box) { tap_at(tab, pointer, at) }
      expect (screen, k, state_of(tab)) == (screen, k, after_one)
    }
  }
}

// On a phone, this leaves the chalk + of the saddlers' last stall where the button was.
fn leave_commission(tab: BrowserTab, pointer: Pointer) -> BoundingBox {
  take_commission(tab, "Village fair")
  place = tab.bounding_box("Back to the day")
  tap_at(tab, pointer, middle_of(tab, "Back to the day"))
  place
}

test "the half second runs from the tap on the button, however many taps it ignores" {
  set_time_limit(8m)
  (tab, pointer) = (open_workshop(390, 780), each(Pointer.finger, Pointer.mouse))
  at = spots_in(leave_commission(tab, pointer))[0]
  for (gap, timber) in [(0ms, 15), (250ms, 15), (240ms, 15), (20ms, 7)] {
    wait(gap)
    tap_at(tab, pointer, at)
    expect spare_timber(tab) == "{timber} stalls to build"
  }
}

test "a tap just outside a button's old place acts at once" {
  set_time_limit(8m)
  (tab, pointer) = (open_workshop(390, 780), each(Pointer.finger, Pointer.mouse))
  place = leave_commission(tab, pointer)
  tap_at(tab, pointer, Spot { ..spots_in(place)[0], x: place.x + 2.0 })
  expect spare_timber(tab) == "15 stalls to build"
  tap_at(tab, pointer, Spot { ..spots_in(place)[0], x: place.x - 2.0 })
  expect spare_timber(tab) != "15 stalls to build"
}

test "a second press builds nothing though it lifts after the half second, or slides as it lifts" {
  set_time_limit(8m)
  (tab, pointer) = (open_workshop(390, 780), each(Pointer.finger, Pointer.mouse))
  at = spots_in(leave_commission(tab, pointer))[0]
  wait(400ms)
  put_down(tab, pointer, at)
  wait(200ms)
  if pointer == :mouse { tab.point_at(css("html"), at.x - 30.0, at.y) }
  lift(tab, pointer)
  expect read_lanes(tab) == "04440/03300" and spare_timber(tab) == "15 stalls to build"
}

test "a finger that comes down in an old place can still pan the picture and scroll the plans" {
  set_time_limit(8m)
  tab = open_workshop(390, 780)
  at = spots_in(leave_commission(tab, :finger))[0]
  wait(200ms)
  slate = tab.bounding_box(css(".washes"))
  put_down(tab, :finger, at)
  tab.finger_move(css("html"), at.x - 100.0, at.y)
  lift(tab, :finger)
  expect tab.bounding_box(css(".washes")).x < slate.x - 50.0

  plans = middle_of(tab, "Plans")
  tap_at(tab, :finger, plans)
  top = tab.bounding_box(label(:painter, 0)).y
  put_down(tab, :finger, plans)
  tab.finger_move(css("dialog"), plans.x, plans.y - 390.0 - 100.0)
  lift(tab, :finger)
  expect tab.bounding_box(label(:painter, 0)).y < top - 50.0 and tab.value("Plan") == "04440/03300"
}

test "a slider that a second tap lands on still shows its lane's length, and takes a later tap" {
  set_time_limit(8m)
  (tab, pointer) = (open_workshop(390, 780), each(Pointer.finger, Pointer.mouse))

  // The slider comes under the button's lower edge.
  at = spots_in(tab.bounding_box("Plans"))[4]
  for gap in [200ms, 310ms] {
    tap_at(tab, pointer, at)
    wait(gap)
  }

  expect tab.value(label(:painter, 4)) == "0" and tab.is_focused("Close")
  tap_at(tab, pointer, at)
  expect tab.value("Plan") == "04447/03300"
}

test "each of two old places has its own half second" {
  set_time_limit(8m)
  tab = open_workshop(390, 780)
  plans = middle_of(tab, "Plans")
  tap_at(tab, :mouse, plans)
  wait(300ms)
  close = middle_of(tab, "Close")
  tap_at(tab, :mouse, close)
  wait(100ms)
  for at in [plans, close] { tap_at(tab, :mouse, at) }
  expect read_lanes(tab) == "04440/03300" and spare_timber(tab) == "15 stalls to build"

  wait(200ms)
  tap_at(tab, :mouse, close)
  expect spare_timber(tab) == "15 stalls to build"
  tap_at(tab, :mouse, plans)
  expect tab.value("Plan") == "04440/03300"
}

test "quick taps on a button that stays where it is each act" {
  set_time_limit(8m)
  (tab, pointer) = (open_workshop(), each(Pointer.finger, Pointer.mouse))
  for speed in ["Trot", "Pause", "Trot", "Pause"] {
    tap_at(tab, pointer, middle_of(tab, speed))
    expect tab.attribute(speed, "aria-pressed") == "true"
  }

  tab.press("l")
  for at in spots_in(tab.bounding_box("Washes")) {
    order = tab.attribute(css("th:nth-child(4)"), "aria-sort")
    tap_at(tab, pointer, at)
    expect tab.attribute(css("th:nth-child(4)"), "aria-sort") != order
  }

  // Each Hurry is refused, with a message of its own.
  show(tab, :started)
  wait(5s)
  for key in ["p", "b"] { tab.press(key) }
  tap_twice(tab, pointer, "Hurry {label(:painter, 2)}")
  expect tab.count(css(".toast")) == 2
}

test "a key works straight after an ignored tap, and leaves no old place of its own" {
  set_time_limit(8m)
  tab = open_workshop(390, 780)
  take_commission(tab, "Village fair")
  tap_twice(tab, :mouse, "Start")
  tab.press("enter")
  expect tab.is_focused("Start")

  wait(1s)
  at = middle_of(tab, "Back to the day")
  tab.press_in("Back to the day", "enter")
  wait(200ms)
  tap_at(tab, :mouse, at)
  expect read_lanes(tab) == "04440/03308" and spare_timber(tab) == "7 stalls to build"
}

// A browser gives a tap that just misses a button to that button.
test "a double tap that just misses a button does what one such tap does" {
  set_time_limit(8m)
  tab = open_workshop(390, 780)
  take_commission(tab, "Village fair")
  place = tab.bounding_box("Back to the day")
  at = Spot { x: place.x + place.width / 2.0, y: place.y - 3.0 }
  tap_at(tab, :finger, at)
  expect tab.count(css(".brief")) == 0
  wait(200ms)
  for drift in [0.0, 5.0] {
    tap_at(tab, :finger, Spot { x: at.x - drift, y: at.y - drift })
  }

  expect read_lanes(tab) == "04440/03300" and spare_timber(tab) == "15 stalls to build"
}

test "a double tap hurries no horse that's under the button, and a slower tap does" {
  set_time_limit(8m)
  tab = open_workshop(390, 780)

  // This pans the front of the saddlers' lane 3 to where the top of Close will be.
  tab.finger_down(css("canvas"), 50.0, 300.0)
  tab.finger_move(css("canvas"), 335.0, 300.0)
  tab.finger_up()
  tab.press("b")
  at = spots_in(tab.bounding_box("Close"))[3]
  tap_at(tab, :finger, at)
  for (gap, lanes) in [(200ms, "04440/03300"), (400ms, "04440/033!00")] {
    wait(gap)
    tap_at(tab, :finger, at)
    expect read_lanes(tab) == lanes
  }
}

test "a finger that comes down in an old place and slides along a slider builds nothing" {
  set_time_limit(8m)
  tab = open_workshop(390, 780)
  at = spots_in(tab.bounding_box("Plans"))[4]
  tap_at(tab, :finger, at)
  wait(200ms)
  put_down(tab, :finger, at)
  tab.finger_move(css("dialog"), at.x - 100.0, at.y - 390.0)
  lift(tab, :finger)
  expect tab.value("Plan") == "04440/03300" and tab.value(label(:painter, 4)) == "0"
}

// ## Start and Try again
//
// These are one button, which changes its label and keeps the focus.

test "a double click starts a commission, and another takes it back to planning" {
  set_time_limit(8m)
  tab = open_workshop()
  take_commission(tab, "Village fair")
  tab.click("Plans")
  enter_plan(tab, "22220/33000")
  tab.click("Close")
  tab.click("Gallop")
  tab.double_click("Start")
  expect tab.texts(css(".brief .primary")) == ["Try again"]
  expect await_result(tab)[0] == "Won" and read_ledger(tab) == ["1 | 22220/33000 | 9 | 0 | Won"]

  tab.double_click("Try again")
  wait(5s)
  expect tab.is_focused("Start") and tab.count(css(".carved")) == 0
  tab.click("Plans")
  expect tab.value("Plan") == "22220/33000"
}

test "each press of Enter acts, and so do clicks that are a second apart" {
  set_time_limit(2m)
  tab = open_tab("/")
  take_commission(tab, "Village fair")
  tab.press_in("Start", "enter")
  expect tab.is_focused("Try again")
  tab.press("enter")
  expect tab.is_focused("Start")
  tab.click("Start")
  expect tab.is_focused("Try again")
  wait(1s)
  tab.click("Try again")
  expect tab.is_focused("Start")
}

// Clicks the button that starts or tries again, at these fractions of its width and height. Returns
// what the page then shows, and whether the button has the focus.
fn click_at(tab: BrowserTab, across: F64, down: F64, is_double: Bool) -> (Text, Bool) {
  button = css(".brief .primary")
  box = tab.bounding_box(button)
  tab.point_at(button, box.width * across, box.height * down)
  if is_double { tab.double_click(button) } else { tab.click(button) }
  (tab.screen(), tab.is_focused(button))
}

// The button changes its width with its label, and the bar its height once there's a result.
test "a double click anywhere on the button does what one click does, though the button moves" {
  set_time_limit(15m)
  (width, height) = each((1280, 760), (390, 780), (320, 568))
  tab = open_workshop(width, height)
  take_commission(tab, "Restless circus")
  tab.click("Gallop")
  for (across, down, is_run_out) in [
    (0.5, 0.5, false), (0.05, 0.5, false), (0.95, 0.5, false), (0.5, 0.1, true), (0.1, 0.8, true),
  ] {
    var outcomes = List<(Text, Bool)>()
    for is_double in [false, true] {
      wait(1s)
      outcomes.push(click_at(tab, across, down, is_double))
      if is_run_out { _ = await_result(tab) } else { wait(1s) }
      outcomes.push(click_at(tab, across, down, is_double))
    }

    expect outcomes[2..] == outcomes[..2] and outcomes.all(((_, is_focused)) => is_focused)
    expect outcomes[0].0.contains("Try again") and outcomes[1].0.contains("Start")
  }
}
