import test_tabs { BoundingBox, BrowserTab, css, wait }
import ./viewing { open_workshop, read_plans, take_commission }
import ./world/layout

with test_tabs

type Pointer = finger | mouse

// A point of the window.
data Spot { x: F64, y: F64 }

fn middle_of(tab: BrowserTab, target: Str) -> Spot {
  box = tab.bounding_box(target)
  Spot { x: box.x + box.width / 2.0, y: box.y + box.height / 2.0 }
}

fn put_down(tab: BrowserTab, pointer: Pointer, at: Spot) {
  // An open paper's backdrop fills the window, and counts as part of it.
  surface = css(if tab.count(css("dialog")) == 1 { "dialog" } else { "html" })
  box = tab.bounding_box(surface)
  match pointer {
    :finger => tab.finger_down(surface, at.x - box.x, at.y - box.y)
    :mouse => {
      tab.point_at(surface, at.x - box.x, at.y - box.y)
      tab.pointer_down()
    }
  }
}

fn lift(tab: BrowserTab, pointer: Pointer) {
  match pointer {
    :finger => tab.finger_up()
    :mouse => tab.pointer_up()
  }
}

// Taps or clicks whatever is there.
fn tap_at(tab: BrowserTab, pointer: Pointer, at: Spot) {
  put_down(tab, pointer, at)
  lift(tab, pointer)
}

fn tap_twice(tab: BrowserTab, pointer: Pointer, button: Str, gap: Duration = 200ms) {
  at = middle_of(tab, button)
  tap_at(tab, pointer, at)
  wait(gap)
  tap_at(tab, pointer, at)
}

// The banks and the spare timber. No paper may be open.
fn read_banks(tab: BrowserTab) -> Text {
  expect tab.count(css("dialog")) == 0
  timber = tab.texts(css(".timber > *")).join(" ")
  tab.press("b")
  plan = tab.value("Plan")
  tab.press("escape")
  "{plan}, {timber}"
}

test "a double tap on Back to the day resumes the day as it stood" {
  set_time_limit(8m)
  (width, height) = each((390, 780), (360, 740), (375, 667))
  tab = open_workshop(width, height)
  take_commission(tab, "Village fair")
  wait(1s)
  tap_twice(tab, :finger, "Back to the day")
  expect tab.count(css(".brief")) == 0 and read_banks(tab) == "04440/03300, 15 stalls to build"
}

test "a double tap on Close closes the plans, and builds nothing" {
  set_time_limit(8m)
  (width, height) = each((390, 780), (360, 740), (412, 840))
  tab = open_workshop(width, height)
  tab.tap("Plans")
  wait(1s)
  tap_twice(tab, :finger, "Close")
  expect read_banks(tab) == "04440/03300, 15 stalls to build"
}

test "a double tap on Plans opens them, and builds nothing" {
  set_time_limit(8m)
  (width, height) = each((390, 780), (360, 740), (844, 390))
  tab = open_workshop(width, height)
  tap_twice(tab, :finger, "Plans")
  expect tab.value("Plan") == "04440/03300"
  expect tab.texts(css("output")).join("") == "0444003300"
}

test "a double click on Take opens a commission with a stall in each bank" {
  set_time_limit(8m)
  tab = open_workshop(390, 780)
  tab.click("Commissions")
  wait(1s)
  if each(true, false) {
    tab.double_click("Take Village fair")
  } else {
    tap_twice(tab, :mouse, "Take Village fair")
  }

  expect tab.is_visible("Start") and read_banks(tab) == "00100/00100, 12 stalls to build"
}

test "a tap where Back to the day was a second ago builds" {
  set_time_limit(8m)
  tab = open_workshop(390, 780)
  take_commission(tab, "Village fair")
  wait(1s)
  tap_twice(tab, :finger, "Back to the day", gap: 1s)
  expect read_banks(tab) == "04440/03308, 7 stalls to build"
}

test "quick clicks on the picture each build, just after a paper has been closed" {
  set_time_limit(8m)
  tab = open_workshop(1280, 760)
  tab.click("Help")
  wait(1s)
  tab.click("Close")
  for (stall, timber) in [(2, "12"), (4, "10")] {
    wait(100ms)
    viewing.tap(tab, layout.place(layout.stall(:painter, stall), 0))
    expect tab.texts(css(".timber strong")) == [timber]
  }

  expect read_banks(tab) == "54440/03300, 10 stalls to build"
}

// What the page can be showing, each with the buttons that it adds.
table Screen  | buttons: Str {
  day         | ".bar button"
  message     | ".toast button"
  planning    | ".actions button"
  started     | ".actions button"
  commissions | "dialog button"
  plans       | "dialog button"
  ledger      | "dialog header button"
  help        | "dialog button"
}

// This starts afresh, and leaves no tap's half second running.
fn show(tab: BrowserTab, screen: Screen) {
  tab.reload()
  wait(200ms)
  match screen {
    :day => {}
    :planning | :started | :message => {
      tab.press("c")
      tab.press_in("Take Village fair", "enter")
      if screen != :planning { tab.press_in("Start", "enter") }
    }
    :commissions => tab.press("c")
    :plans => tab.press("b")
    :ledger => tab.press("l")
    :help => tab.press("?")
  }

  wait(300ms)

  // In any window this is a chalk + in the painter's bank, where it's too late to build.
  if screen == :message {
    canvas = tab.bounding_box(css("canvas"))
    tab.finger_down(css("canvas"), canvas.width / 2.0 - canvas.height * 0.2, canvas.height * 0.47)
    tab.finger_up()
  }
}

// All that a tap could change: what the page says, the speed, the focus and the banks.
fn state_of(tab: BrowserTab) -> List<Text> {
  said = tab.texts(css(".bar, dialog, .toast, [aria-pressed=true], :focus"))
  if tab.count(css("dialog")) == 1 { said } else { said + [read_plans(tab)] }
}

// Its middle, and just inside each of its edges.
fn spots_in(box: BoundingBox) -> List<Spot> {
  (x, y) = (box.x + box.width / 2.0, box.y + box.height / 2.0)
  [
    Spot { x, y },
    Spot { x: box.x + 2.0, y },
    Spot { x: box.x + box.width - 2.0, y },
    Spot { x, y: box.y + 2.0 },
    Spot { x, y: box.y + box.height - 2.0 },
  ]
}

// A button that stays is pressed again, which changes nothing more, unless it sorts the ledger.
test "more taps where a button was change nothing, whichever button it was, in whatever window" {
  set_time_limit(15m)
  (pointer, width, height) = each(
    (Pointer.finger, 320, 568),
    (Pointer.finger, 390, 780),
    (Pointer.finger, 844, 390),
    (Pointer.mouse, 1280, 760),
  )
  tab = open_workshop(width, height)
  for screen in Screen.all {
    show(tab, screen)
    frame = tab.bounding_box(css(if tab.count(css("dialog")) == 1 { "dialog" } else { "html" }))
    in_view = tab.bounding_boxes(css(screen.buttons))
      .filter(box => box.y + box.height <= frame.y + frame.height)
    expect not in_view.is_empty()
    for k, box in in_view {
      if k > 0 { show(tab, screen) }
      tap_at(tab, pointer, spots_in(box)[0])
      wait(200ms)
      after_one = state_of(tab)
      for at in spots_in(box) { tap_at(tab, pointer, at) }
      expect (screen, k, state_of(tab)) == (screen, k, after_one)
    }
  }
}
