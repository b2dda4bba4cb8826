// What the player's pointer does to the world.
import shading { Vec2, vec2 }
import extra/gestures
import ./old_places
import ./session
import ./world/target { Target }

var pointers = gestures.Pointers.new()

// Where the pointer is on the canvas, and what it has hold of. That's settled as it comes down,
// since a horse may come or go before it lifts.
var position: Vec2? = none
var held: Target = :nothing

// This follows the world as well as the pointer, since horses move under it.
pub live pointed: Target = if @held != :nothing {
  @held
} else if @position is some(at) {
  under(at)
} else {
  :nothing
}

fn position_of(event: PointerEvent) -> Vec2 { vec2(F32(event.x), F32(event.y)) }

fn under(at: Vec2) -> Target { target.find(session.scene, session.lens.to_world(at)) }

pub fn press(event: PointerEvent) {
  if event.button != 0 { return }
  @pointers.press(event)
  @position = position_of(event)

  // A press that takes hold of nothing can still pan or pinch.
  can_hold = @pointers.count() == 1 and not old_places.is_press_ignored
  @held = if can_hold { under(position_of(event)) } else { :nothing }
}

pub fn move(event: PointerEvent) {
  @position = position_of(event)
  motion = @pointers.move(event) else return

  // A finger has to drag a lane by its knob, which leaves the rest of the floor for panning.
  @held = match @held {
    :knob(shop, lane) => :knob(shop, lane)
    :plot(shop, lane, _) if not event.touch => :knob(shop, lane)
    else => :nothing
  }

  if @held is :knob(shop, lane) {
    wanted = target.length_at(shop, session.lens.to_world(position_of(event)))
    if session.build(shop, lane, wanted) == :started {
      session.explain(:started)
      let_go()
    }
  } else {
    session.pan(motion)
  }
}

pub fn lift(event: PointerEvent) {
  tapped: Target = if @pointers.lift(event) { @held } else { :nothing }
  @held = :nothing
  match tapped {
    // The plans may have taken the lane down while its knob was held.
    :knob(shop, lane) =>
      session.build_or_explain(shop, lane, max(session.stalls(shop, lane) - 1, 0))
    :plot(shop, lane, stalls) => session.build_or_explain(shop, lane, stalls)
    :horse(serial) => session.nudge(serial)
    :nothing => {}
  }
}

pub fn cancel(event: PointerEvent) {
  @pointers.cancel(event)
  @held = :nothing
}

pub fn let_go() { @held = :nothing }

pub fn leave() { @position = none }

pub fn turn_wheel(event: PointerEvent) { session.pan(gestures.wheel(event, always_zooms: true)) }

// The arrow keys pan, and + and - zoom.
pub fn press_key(event: KeyEvent) {
  window = session.lens.window
  if gestures.key(event, F64(window.x), F64(window.y)) is some(motion) { session.pan(motion) }
}
