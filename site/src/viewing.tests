// Helpers for the tests that open the page, work its controls, and read its text and its picture.
import shading { Vec2, direction, vec2 }
import test_tabs { BoundingBox, BrowserTab, TestColor, css, open_blank_tab, role, wait }
import ./art/horses { Figure }
import ./rules/bank { Shop }
import ./words
import ./world/target { Target }
import ./world/world { World }

// The page opens paused. The software GPU is slow, so nothing is drawn until a test asks to look.
pub fn open_workshop(width: Int = 1520, height: Int = 1000) -> BrowserTab {
  tab = open_blank_tab()
  tab.add_gpu()
  tab.resize(width, height)
  tab.set_frame_rate(10)
  tab.set_gpu_drawing(false)
  tab.set_reduced_motion(true)
  tab.visit("/")
  wait(200ms)
  tab
}

// ## Working the controls

// Once a button has gone, moved or been covered, presses in its old place are ignored for half a
// second, as the second half of a double tap. This waits until they count again.
pub fn wait_out_double_tap() { wait(500ms) }

// Clicks a button that may go or be covered, and waits until its place takes clicks again.
pub fn click_and_wait(tab: BrowserTab, button: Str) {
  tab.click(button)
  wait_out_double_tap()
}

pub fn take_commission(tab: BrowserTab, title: Str) {
  click_and_wait(tab, "Commissions")
  click_and_wait(tab, "Take {title}")
}

// The name of a lane's slider.
pub fn label(shop: Shop, lane: Int) -> Text { "{words.bank_name(shop)}, lane {lane + 1}" }

// Sets the sliders to a plan such as "33200/33000". The first round may run short of timber.
pub fn set_plan(tab: BrowserTab, plan: Str) {
  click_and_wait(tab, "Plans")
  for _ in 0..2 {
    for shop in Shop.all {
      for lane in 0..5 {
        (slider, length) = (label(shop, lane), "{Char(plan[Int(shop) * 6 + lane])}")
        if tab.value(slider) != length { tab.type(slider, length) }
      }
    }
  }

  expect lanes_shown(tab) == plan
  click_and_wait(tab, "Close")
}

// Types into the field of the plans, which are open, and presses Enter.
pub fn enter_plan(tab: BrowserTab, text: Str) {
  tab.type("Plan", text)
  tab.press_in("Plan", "enter")
}

// Waits for a commission to end, and returns what the page says of it.
pub fn await_result(tab: BrowserTab) -> List<Text> {
  for _ in 0..300 {
    if tab.count(css(".result")) == 1 { return tab.texts(css(".result > *")) }
    wait(1s)
  }

  panic("it didn't end")
}

// Starts a commission at Gallop with the banks as they stand, and returns its result.
pub fn gallop_through(tab: BrowserTab) -> List<Text> {
  tab.click("Gallop")
  tab.click("Start")
  await_result(tab)
}

// ## Reading the page

// The lanes that the plans show, which have to be open. They're written as a plan is, with a !
// after each lane whose front horse is overdue, as in "04440/033!00".
pub fn lanes_shown(tab: BrowserTab) -> Text {
  (lengths, rows) = (tab.texts(css("output")), tab.texts(css(".lane")))
  write_lanes(List.filled_by(lengths.size, k => (lengths[k], rows[k].contains("overdue"))))
}

// Opens the plans to read their lanes, and closes them. No paper may be open. This uses the keys,
// so it takes no time, moves no pointer and leaves no button's old place.
pub fn read_lanes(tab: BrowserTab) -> Text {
  expect tab.count(css("dialog")) == 0
  tab.press("b")
  lanes = lanes_shown(tab)
  expect tab.value("Plan") == lanes.replace("!", "")
  tab.press("escape")
  lanes
}

fn write_lanes(lanes: [(Text, Bool)]) -> Text {
  marked = lanes.map(((length, is_overdue)) => "{length}{if is_overdue { "!" } else { "" }}")
  marked.chunks(5).map(bank => bank.join("")).join("/")
}

// What the bar says of the timber, such as "15 stalls to build".
pub fn spare_timber(tab: BrowserTab) -> Text { tab.texts(css(".timber > *")).join(" ") }

// Each row of the ledger, with its cells joined.
pub fn read_ledger(tab: BrowserTab) -> List<Text> {
  click_and_wait(tab, "Ledger")
  rows = if tab.has_text(role(:dialog), "has been finished") {
    []
  } else {
    tab.texts(css("tbody td")).chunks(5).map(cells => cells.join(" | "))
  }

  click_and_wait(tab, "Close")
  rows
}

pub fn is_inside(inner: BoundingBox, outer: BoundingBox) -> Bool {
  outer.x <= inner.x
    and outer.y <= inner.y
    and inner.x + inner.width <= outer.x + outer.width
    and inner.y + inner.height <= outer.y + outer.height
}

pub fn is_in_window(box: BoundingBox, width: Int, height: Int) -> Bool {
  is_inside(box, BoundingBox { x: 0.0, y: 0.0, width: F64(width), height: F64(height) })
}

// ## Pointing and looking at the picture

// Where a point of the world is on the canvas, which shows all 38 by 22.2 units of it.
pub fn on_canvas(tab: BrowserTab, at: Vec2) -> (F64, F64) {
  canvas = tab.bounding_box(css("canvas"))
  scale = min(canvas.width / 38.0, canvas.height / 22.2)
  (
    canvas.width / 2.0 + (F64(at.x) - 19.0) * scale,
    canvas.height / 2.0 + (F64(at.y) - 11.1) * scale,
  )
}

// Where a point of a horse is in the world, once the horse is tipped on its rockers.
pub fn spot_on(figure: Figure, forward: F32, up: F32) -> Vec2 {
  tipped = vec2(forward, up - 1.15).rotate(direction(figure.tilt)) + vec2(-figure.tilt * 0.5, 1.15)
  figure.at + tipped * figure.scale
}

pub fn point(tab: BrowserTab, at: Vec2) {
  (x, y) = on_canvas(tab, at)
  tab.point_at(css("canvas"), x, y)
}

pub fn tap(tab: BrowserTab, at: Vec2) {
  point(tab, at)
  tab.pointer_down()
  tab.pointer_up()
}

pub fn look(tab: BrowserTab) {
  tab.set_gpu_drawing(true)
  wait(200ms)
  tab.set_gpu_drawing(false)
}

pub fn color_at(tab: BrowserTab, at: Vec2) -> TestColor {
  (x, y) = on_canvas(tab, at)
  tab.color_at(css("canvas"), x, y)
}

fn is_near(seen: TestColor, hex: Int, tolerance: Int) -> Bool {
  gaps = [Int(seen.r) - (hex >> 16), Int(seen.g) - ((hex >> 8) & 255), Int(seen.b) - (hex & 255)]
  gaps.all(gap => gap.abs() <= tolerance)
}

// Whether the picture has about this color there. The light changes it a little.
pub fn shows(tab: BrowserTab, at: Vec2, hex: Int) -> Bool { is_near(color_at(tab, at), hex, 32) }

// Whether a stall's felt is at this place in the world, in a part of the picture that the plans
// don't cover. They show the workshop's full height, about its middle, which isn't the view that
// `shows` assumes.
pub fn shows_stall(tab: BrowserTab, at: Vec2) -> Bool {
  canvas = tab.bounding_box(css("canvas"))
  scale = canvas.height / 22.2
  (x, y) = (canvas.width / 2.0 + (F64(at.x) - 19.0) * scale, F64(at.y) * scale)
  expect scale > 17.0 and not canvas.overlaps(tab.bounding_box(css("dialog")))
  is_near(tab.color_at(css("canvas"), x, y), 0x33403f, 16)
}

// ## Keeping a twin of the page's world

// Runs the page for some tenths of a second, and keeps a twin of its world in step with it, so that
// a test can know what should be in the picture.
pub fn play(tab: BrowserTab, edit twin: World, frames: Int) {
  tab.click("Walk")
  wait(100ms * frames)
  tab.click("Pause")
  for _ in 0..frames { twin.step(0.1) }
}

pub fn play_until(tab: BrowserTab, edit twin: World, is_ready: fn(World) -> Bool) {
  var ahead = copy twin, frames = 0
  while not is_ready(ahead) {
    ahead.step(0.1)
    frames += 1
    expect frames < 3000
  }

  play(tab, edit twin, frames)
}

// The lanes that the plans should show for this world.
pub fn lanes_of(world: World) -> Text {
  lanes = Shop.all.flat_map(shop => world.workshop.line.bank(shop).lanes.map(lane => lane))
  write_lanes(lanes.map(lane => ("{lane.stalls}", lane.is_overdue())))
}

fn length_of(world: World, shop: Shop, lane: Int) -> Int {
  world.workshop.line.bank(shop).lanes[lane].stalls
}

// Does to a twin of the page's world what a tap on this target should.
pub fn tap_twin(edit twin: World, target: Target) {
  match target {
    :knob(shop, lane) => _ = twin.workshop.resize(shop, lane, length_of(twin, shop, lane) - 1)
    :plot(shop, lane, stalls) => for length in length_of(twin, shop, lane)..=stalls {
      _ = twin.workshop.resize(shop, lane, length)
    }
    :horse(serial) => twin.nudge(serial)
    :nothing => {}
  }
}
