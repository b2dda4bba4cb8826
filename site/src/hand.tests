import test_tabs { BrowserTab, css, wait }
import ./viewing {
  lanes_of, look, on_canvas, open_workshop, play, play_until, point, read_lanes, shows, tap_twin,
}
import ./world/layout
import ./world/target { Target }
import ./world/world { World }

with test_tabs

// Places in the opening picture. The knob is that of the painter's middle lane.
const knob: Vec2 = vec2(15.75, 8.2)
const plot: Vec2 = vec2(14.5, 5.5)
const horse: Vec2 = vec2(20.97, 8.75)
const slate: Vec2 = vec2(31.1, 2.2)

const as_opened = "04440/03300"

fn put(tab: BrowserTab, at: Vec2, finger: Int = 1) {
  (x, y) = on_canvas(tab, at)
  tab.finger_down(css("canvas"), x, y, finger)
}

fn slide(tab: BrowserTab, to: Vec2, finger: Int = 1) {
  (x, y) = on_canvas(tab, to)
  tab.finger_move(css("canvas"), x, y, finger)
}

fn touch(tab: BrowserTab, at: Vec2) {
  put(tab, at)
  tab.finger_up()
}

// Two fingers start on either side of a point, and end at another distance from it.
fn pinch(tab: BrowserTab, middle: Vec2, from: F32, to: F32) {
  put(tab, middle - vec2(from, 0), 1)
  put(tab, middle + vec2(from, 0), 2)
  slide(tab, middle - vec2(to, 0), 1)
  slide(tab, middle + vec2(to, 0), 2)
  tab.finger_up(1)
  tab.finger_up(2)
}

// Whether the painter's slate is now where the opening picture had this place.
fn is_slate_at(tab: BrowserTab, at: Vec2) -> Bool {
  (box, (x, y)) = (tab.bounding_box(css(".washes")), on_canvas(tab, at))
  (box.x + box.width / 2.0 - x).abs() < 3.0 and (box.y + box.height / 2.0 - y).abs() < 3.0
}

test "a finger builds a lane, takes a stall down, and drags a knob" {
  set_time_limit(8m)
  tab = open_workshop()
  touch(tab, plot)
  expect read_lanes(tab) == "54440/03300"
  touch(tab, vec2(20.8, 14))
  expect read_lanes(tab) == "54440/02300"

  put(tab, knob)
  slide(tab, vec2(11.5, 7))
  tab.finger_up()
  expect read_lanes(tab) == "54740/02300"
}

test "a finger on a horse makes it overdue" {
  set_time_limit(8m)
  tab = open_workshop()
  mark = vec2(21.74, 7.95)
  look(tab)
  expect not shows(tab, mark, 0xff5a2b)
  touch(tab, horse)
  look(tab)
  expect shows(tab, mark, 0xff5a2b)
}

test "a pinch zooms about its middle, and builds nothing even if a finger starts on a knob" {
  set_time_limit(8m)
  tab = open_workshop()
  middle = knob + vec2(F32(each(2, -2)), 0)
  pinch(tab, middle, 2, 4)
  expect is_slate_at(tab, middle + (slate - middle) * 2)

  // It stops at the whole workshop.
  pinch(tab, middle, 6, 1)
  expect is_slate_at(tab, slate)
  expect read_lanes(tab) == as_opened
}

test "a finger that's dragged from a chalk mark pans, and doesn't build" {
  set_time_limit(8m)
  tab = open_workshop()

  // This one is halfway down the picture, so the workshop's edge doesn't push the view as it zooms.
  chalk = vec2(14.5, 10.7)
  pinch(tab, chalk, 2, 4)
  put(tab, chalk)
  slide(tab, chalk - vec2(3, 2))
  tab.finger_up()
  expect is_slate_at(tab, chalk + (slate - chalk) * 2 - vec2(3, 2))
  expect read_lanes(tab) == as_opened

  // The mark came with the finger, and a tap finds it there.
  touch(tab, chalk - vec2(3, 2))
  expect read_lanes(tab) == "04445/03300"
}

test "neither a tap with two fingers nor an interrupted one builds, and the next tap does" {
  set_time_limit(8m)
  tab = open_workshop()
  pinch(tab, plot, 2, 2)
  put(tab, plot)
  tab.cancel_touch()
  expect read_lanes(tab) == as_opened
  touch(tab, plot)
  expect read_lanes(tab) == "54440/03300"
}

test "a right click on a chalk mark builds nothing" {
  set_time_limit(8m)
  tab = open_workshop()
  tab.right_click(css("canvas"))  // The middle of the picture is in the painter's last lane.
  expect read_lanes(tab) == as_opened
}

test "only the main button acts, on a chalk mark, a knob or a horse" {
  set_time_limit(8m)
  tab = open_workshop()

  // A test can only right-click the canvas's middle, so the picture is dragged to put it there.
  (middle, offset) = (vec2(19, 11.1), each(plot, knob, horse) - vec2(19, 11.1))
  pinch(tab, middle, 2, 6)
  put(tab, middle + offset * 1.5)
  slide(tab, middle - offset * 1.5)
  tab.finger_up()

  tab.right_click(css("canvas"))
  expect read_lanes(tab) == as_opened
  tab.click(css("canvas"))
  expect read_lanes(tab) != as_opened
}

// The world as it will be after a tap's length of time, which is two frames.
fn after_tap(world: World) -> World {
  var later = copy world
  for _ in 0..2 { later.step(0.1) }
  later
}

test "a tap on a horse that moves off builds nothing" {
  set_time_limit(8m)
  tab = open_workshop()
  var twin = World(1)
  back = vec2(19.52, 5.95)
  play_until(
    tab,
    edit twin,
    world => target.find(world, back) is :horse(_)
      and target.find(after_tap(world), back) is :plot(_, _, _),
  )
  put(tab, back)
  play(tab, edit twin, 2)
  tab.finger_up()

  // It only hurries the horse's lane.
  expect read_lanes(tab) == "04!440/03300"
}

table kind_of(target: Target) -> Str {
  :nothing       => "floor"
  :knob(_, _)    => "knob"
  :plot(_, _, _) => "chalk"
  :horse(_)      => "horse"
}

fn tapped(world: World, thing: Target) -> World {
  var twin = after_tap(world)
  tap_twin(edit twin, thing)
  twin
}

// A place in the painter's bank where one kind of thing gives way to another during a tap, and
// where it matters which is tapped.
fn changing_place(world: World, from: Str, to: Str) -> Vec2? {
  later = after_tap(world)
  places = List.filled_by(
    4 * 7,
    k => layout.place(layout.stall(:painter, k % 4), 1) + vec2(0, F32(k / 4) * 0.5 - 0.8),
  )
  places.first_where(at => {
    (first, second) = (target.find(world, at), target.find(later, at))
    kind_of(first) == from
      and kind_of(second) == to
      and lanes_of(tapped(world, first)) != lanes_of(tapped(world, second))
  })
}

test "a tap acts on what it came down on, whatever is there when it lifts" {
  set_time_limit(8m)
  tab = open_workshop()
  var twin = World(1)
  for (from, to) in [
    ("floor", "horse"), ("horse", "floor"), ("horse", "chalk"), ("chalk", "horse"),
  ] {
    play_until(tab, edit twin, world => changing_place(world, from, to) is not none)
    at = changing_place(twin, from, to) else panic("it was just found")
    pressed = target.find(twin, at)
    put(tab, at)
    play(tab, edit twin, 2)
    tab.finger_up()
    tap_twin(edit twin, pressed)
    expect read_lanes(tab) == lanes_of(twin)
  }
}

test "a knob that's let go after its lane has been taken down does nothing" {
  set_time_limit(8m)
  tab = open_workshop()
  put(tab, knob)
  tab.press("b")
  tab.type("Painter’s bank, lane 3", "0")
  tab.press("escape")
  tab.finger_up()
  expect read_lanes(tab) == "04040/03300"
}

test "a mouse that's dragged from a chalk mark draws a lane out" {
  set_time_limit(8m)
  tab = open_workshop()
  point(tab, plot)
  tab.pointer_down()
  point(tab, vec2(11.5, 7))
  tab.pointer_up()
  expect read_lanes(tab) == "74440/03300"
}
