// The paint that's flung across the floor whenever the gun is washed.
import math { tau }
import random
import shading { Vec2, direction, saturate, sqrt, vec2 }
import ../rules/horse { Color }
import ./layout

const splashes_in_a_wash = 7
const flight_seconds: F32 = 0.75

// Past this many the oldest fade, so that a poor bank can't bury the floor for good.
const most_splashes = 220

// A splash waits in the tub while its `age` is negative, then flies, and then lies where it fell.
// It's gone once its `strength` has fallen to 0.
pub data Splash { color: Color, at: Vec2, radius: F32, pattern: F32, age: F32, strength: F32 = 1 }

pub fn Splash.is_flying(self) -> Bool { 0 <= @age < flight_seconds }

pub fn Splash.has_landed(self) -> Bool { @age >= flight_seconds }

pub fn Splash.seconds_on_floor(self) -> F32 { @age - flight_seconds }

pub fn Splash.in_air(self, seconds_ago: F32 = 0) -> Vec2 {
  flown = saturate((@age - seconds_ago) / flight_seconds)
  (layout.tub - vec2(0, 0.9)).mix(@at, flown) - vec2(0, 11 * flown * (1 - flown))
}

// The oldest splashes come first.
pub type Spills { pub readonly splashes: List<Splash> = [], dice: random.Rng = random.new(7) }

pub fn Spills.new() -> Spills { Spills {} }

// Each wash throws one large splash, and smaller ones round it.
pub fn Spills.fling(edit self, color: Color) {
  claim @splashes.size == old @splashes.size + 7
  claim every k, splash in @splashes {
    if k < old @splashes.size { identical(splash, old @splashes[k]) } else { splash.color == color }
  }

  target = layout.splash_center + @scatter() * layout.splash_reach
  for k in 0..splashes_in_a_wash {
    @splashes.push(Splash {
      color,
      at: if k == 0 { target } else { target + @scatter() * vec2(2.1, 1.3) },
      radius: if k == 0 { 0.6 + @roll() * 0.3 } else { 0.12 + @roll() * 0.26 },
      pattern: @roll() * 100,
      age: -0.3 - F32(k) * 0.11,
    })
  }
}

pub fn Spills.step(edit self, seconds: F32) {
  surplus = @splashes.size - most_splashes
  for k, edit splash in @splashes {
    splash.age += seconds
    if k < surplus { splash.strength -= seconds * 0.5 }
  }

  @splashes.retain(splash => splash.strength > 0)
}

// Rubs out some of the paint that's near this place.
pub fn Spills.mop(edit self, at: Vec2, amount: F32) {
  for edit splash in @splashes {
    if splash.seconds_on_floor() > 5 and (splash.at - at).length() < 0.9 {
      splash.strength -= amount
    }
  }
}

// The color of the topmost paint at this place.
pub fn Spills.color_at(self, at: Vec2) -> Color? {
  @splashes.last_where(
    splash => splash.has_landed() and (splash.at - at).length() < splash.radius
  )?.color
}

fn Spills.roll(edit self) -> F32 { F32(@dice.float()) }

// A point within 1 of the origin.
fn Spills.scatter(edit self) -> Vec2 { direction(@roll() * F32(tau)) * sqrt(@roll()) }
