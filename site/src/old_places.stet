// When a tap or a click on a button takes it away, moves it or covers it, the second half of a
// double tap would land on whatever is there instead. So presses in its old place are ignored for a
// while. This listens on the window, to cover every button, including those that the widgets draw.
import browser
import page { Rect }

const ignored_for = 500ms

// About how many pixels a fingertip is across.
const fingertip = 24.0

// A point of the window.
data Spot { x: F64, y: F64 }

// A click on a button, with the button's place and what was on top there, before its handler ran.
data Click { button: Element, place: Rect, at: Spot, on_top: Element? }

// Where the latest press came down.
var landing = Spot { x: 0.0, y: 0.0 }
var unjudged: Click? = none

// The oldest is first.
var places: List<Rect> = []

// Whether the latest press came down in an old place, however late it lifts. Its `mousedown` and
// `click` reach nothing. A finger may still pan or scroll, so code that acts on a `pointerdown` has
// to ask.
pub var is_press_ignored = false

task listen {
  window.on_pointerdown(event => come_down(spot_of(event)), capture: true)
  window.on_mousedown(event => if @is_press_ignored { swallow(event) }, capture: true)
  window.on_click(event => click(event), capture: true)
  await until false
}

fn come_down(at: Spot) {
  judge_click()
  @landing = at
  @is_press_ignored = @places.any(place => holds(place, at))
}

fn click(event: MouseEvent) {
  // The keyboard's clicks have no count.
  if event.detail == 0 { return }
  if @is_press_ignored { return swallow(event) }
  button = event.target_element?.closest("button") else return
  at = spot_of(event)
  @unjudged = Click { button, place: place_of(button), at, on_top: on_top_at(at) }
  judge_click_soon()
}

fn swallow(event: Event) {
  event.prevent_default()
  event.stop_immediate_propagation()
}

// By then the click has had all its effects. The next press can come even sooner than a timer.
action judge_click_soon() {
  overlap if running

  await sleep(0ms)
  judge_click()
}

fn judge_click() {
  last = @unjudged.take() else return
  if place_of(last.button) == last.place and on_top_at(last.at) == last.on_top { return }
  ignore_presses(last.place)

  // A browser gives a near miss to the button, and the next tap would miss it in the same way.
  if not holds(last.place, @landing) { ignore_presses(under_finger(@landing)) }
}

action ignore_presses(place: Rect) {
  overlap if running

  @places.push(place)
  await sleep(ignored_for)
  _ = @places.remove(0)
}

fn spot_of(event: MouseEvent) -> Spot { Spot { x: event.client_x, y: event.client_y } }

// This is empty once the button has been taken away.
fn place_of(button: Element) -> Rect {
  box = button.get_bounding_client_rect()
  Rect { x: box.x, y: box.y, width: box.width, height: box.height }
}

fn under_finger(at: Spot) -> Rect {
  Rect { x: at.x - fingertip / 2.0, y: at.y - fingertip / 2.0, width: fingertip, height: fingertip }
}

// A button's icon counts as the button.
fn on_top_at(at: Spot) -> Element? {
  hit = try document.element_from_point(at.x, at.y)
  hit.closest("button") else hit
}

fn holds(place: Rect, at: Spot) -> Bool {
  place.x <= at.x < place.x + place.width and place.y <= at.y < place.y + place.height
}
