// What the player's pointer does to the world.
import shading { Vec2, vec2 }
import extra/gestures
import ./rules/bank { LaneId, Shop }
import ./session
import ./world/target { Target }

var pointers = gestures.Pointers.new()

// Where the pointer is on the canvas, and the lane that it has hold of.
var position: Vec2? = none
var held: (Shop, LaneId)? = none

// This follows the world as well as the pointer, since horses move under it.
pub live pointed: Target = if @held is some((shop, lane)) {
  :knob(shop, lane)
} else if @position is some(at) {
  target.find(session.scene, session.lens.to_world(at))
} else {
  :nothing
}

fn position_of(event: PointerEvent) -> Vec2 { vec2(F32(event.x), F32(event.y)) }

fn under(event: PointerEvent) -> Target {
  target.find(session.scene, session.lens.to_world(position_of(event)))
}

pub fn press(event: PointerEvent) {
  if event.button != 0 { return }
  @pointers.press(event)
  @position = position_of(event)

  // A finger has to take a lane by its knob, which leaves the rest of the floor for panning.
  @held = match under(event) {
    _ if @pointers.count() != 1 => none
    :knob(shop, lane) => (shop, lane)
    :plot(shop, lane, _) if not event.touch => (shop, lane)
    else => none
  }
}

pub fn move(event: PointerEvent) {
  @position = position_of(event)
  motion = @pointers.move(event) else return
  if @held is some((shop, lane)) {
    _ = session.build(shop, lane, target.length_at(shop, session.lens.to_world(position_of(event))))
  } else {
    session.pan(motion)
  }
}

pub fn lift(event: PointerEvent) {
  @held = none
  if not @pointers.lift(event) { return }
  match under(event) {
    :knob(shop, lane) => session.build_or_explain(shop, lane, session.stalls(shop, lane) - 1)
    :plot(shop, lane, stalls) => session.build_or_explain(shop, lane, stalls)
    :horse(serial) => session.nudge(serial)
    :nothing => {}
  }
}

pub fn cancel(event: PointerEvent) {
  @pointers.cancel(event)
  @held = none
}

pub fn leave() { @position = none }

pub fn turn_wheel(event: PointerEvent) { session.pan(gestures.wheel(event, always_zooms: true)) }

// The arrow keys pan, and + and - zoom.
pub fn press_key(event: KeyEvent) {
  window = session.lens.window
  if gestures.key(event, F64(window.x), F64(window.y)) is some(motion) { session.pan(motion) }
}
