// Someone who walks about the floor in straight lines.
import shading { Vec2, abs }
import ./easing { ease }

// `stride` goes from 0 for standing to 1 for walking.
pub data Walker { at: Vec2, facing: F32 = 1, stride: F32 = 0 }

// Returns true once it's there.
pub fn Walker.walk_to(edit self, goal: Vec2, speed: F32, seconds: F32) -> Bool {
  way = goal - @at
  has_arrived = way.length() <= speed * seconds
  @at = if has_arrived { goal } else { @at + way.normalize_or_zero() * (speed * seconds) }
  @stride = ease(@stride, if has_arrived { 0 } else { 1 }, 10 * seconds)
  if abs(way.x) > 0.2 {
    @facing = if way.x > 0 { 1 } else { -1 }
  }

  has_arrived
}
