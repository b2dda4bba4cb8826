// The slider for a lane's length, in a list that a finger can scroll.
//
// A browser moves a slider as soon as a finger lands on it, before it knows whether the finger will
// scroll. So that length is held back until the touch turns out to be a tap or a drag.
import browser
import ./old_places
import ./rules/lane { Stalls, max_stalls }

// By the time that a finger has gone this many pixels, a browser has decided whether to scroll.
const drag_distance = 16.0

// Where in the window a finger came down and the slider's top was then, and the length that it's
// on.
data Landing { x: F64, y: F64, top: F64, wanted: Stalls? = none }

fn top_of_slider(event: PointerEvent) -> F64 { event.client_y - event.y }

pub view Slider(stalls: Int, on.choose: Stalls, ...input) {
  var landing: Landing? = none
  var is_dragged = false

  // A finger that lands while another is scrolling moves the slider too, but isn't a pointer.
  var is_touched = false

  fn land(event: PointerEvent) {
    @is_dragged = false
    if (event.touch or event.pen) and not old_places.is_press_ignored {
      @landing = Landing { x: event.client_x, y: event.client_y, top: top_of_slider(event) }
    }
  }

  fn note_fingers(event: BasicEvent) {
    touch = browser.event_of(event.handle)?.as<TouchEvent>() else return
    @is_touched = not touch.target_touches.is_empty()
    if not @is_touched { @is_dragged = false }
  }

  fn slide(length: Stalls) {
    if edit @landing is some(held) {
      held.wanted = length
    } else if @is_dragged or not @is_touched {
      on.choose(length)
    }
  }

  fn move(event: PointerEvent) {
    held = @landing else return
    (along, across) = ((event.client_x - held.x).abs(), (event.client_y - held.y).abs())
    if along <= max(drag_distance, across) { return }
    (@landing, @is_dragged) = (none, true)
    if held.wanted is some(length) { on.choose(length) }
  }

  // If the list has moved meanwhile, the finger only came down to stop it coasting.
  fn lift(event: PointerEvent) {
    held = @landing.take() else return
    has_scrolled = (top_of_slider(event) - held.top).abs() > 0.1
    if not has_scrolled and held.wanted is some(length) { on.choose(length) }
  }

  shown: Int = @landing?.wanted else stalls

  <input
    type="range"
    min="0"
    max={max_stalls}
    value={shown}
    on.input={slide(value)}
    on.pointerdown={land(event)}
    on.pointermove={move(event)}
    on.pointerup={lift(event)}
    on.pointercancel={@landing = none}
    on.touchstart={note_fingers(event)}
    on.touchend={note_fingers(event)}
    on.touchcancel={note_fingers(event)}
    ...
  />
}
