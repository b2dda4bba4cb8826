// The light, which goes from day to a lamplit evening and back.
import math { tau }
import shading { Rgb, Vec2, abs, cos, exp, rgb, sin, smoothstep, srgb, vec2 }
import ../world/layout

const day_seconds: F32 = 300

pub const windows: [Vec2; 2] = [vec2(4.6, 2.25), vec2(35, 2.25)]
pub const lanterns: [Vec2; 4] = [vec2(8, 19.2), vec2(17, 19.2), vec2(26, 19.2), vec2(35, 19.2)]

// Pools of lamplight fall on the carver, the banks and the shops.
const lamps: [Vec2; 6] = [
  vec2(3.5, 7), vec2(16, 7.5), vec2(28.5, 7), vec2(33, 12), vec2(22, 14.5), vec2(9, 13.5),
]

const noon_sky: Rgb = srgb(0xaee0f5)
const dusk_sky: Rgb = srgb(0xf59a62)
const night_sky: Rgb = srgb(0x161c48)

// `night` goes from 0 to 1, and `slant` is how far the sunbeams lean.
pub data Daylight { night: F32, slant: F32 }

pub fn Daylight.at(time: F32) -> Daylight {
  // The page opens in the morning.
  turn = (time - 45) / day_seconds * F32(tau)
  Daylight { night: smoothstep(0.1, -0.7, cos(turn)), slant: -sin(turn) * 0.7 }
}

pub fn Daylight.sky(self) -> Rgb {
  noon_sky.mix(dusk_sky, smoothstep(0, 0.45, @night)).mix(night_sky, smoothstep(0.45, 1, @night))
}

// The whole picture is multiplied by this. It's never so dark that a color can't be told.
pub fn Daylight.shade(self, point: Vec2) -> Rgb {
  var lamplight: F32 = 0
  for lamp in lamps {
    lamplight += exp(-((point - lamp) / vec2(6, 3.8)).length_squared())
  }

  for lantern in lanterns {
    lamplight += 0.9 * exp(-((point - lantern - vec2(0, 1)) / vec2(3.4, 2)).length_squared())
  }

  // The bunting is lit too, since it's there to be read.
  lamplight += 0.55 * exp(-point.y * point.y / 3)

  evening = rgb(0.17, 0.2, 0.42).mix(rgb(1, 0.88, 0.7), min(lamplight, 1))
  corners = smoothstep(0.8, 1.9, ((point - layout.size / 2) / (layout.size / 2)).length())
  rgb(1, 1, 1).mix(evening, @night) * (1 - 0.4 * corners)
}

// The sunbeams from the windows, which are added to the picture.
pub fn Daylight.beams(self, point: Vec2) -> Rgb {
  var strength: F32 = 0
  for window in windows {
    drop = point.y - window.y
    across = abs(point.x - window.x - drop * @slant) / (1 + drop * drop * 0.006)
    panes = smoothstep(1.35, 1.1, across) * (0.5 + 0.5 * smoothstep(0.03, 0.16, across))
    strength += panes * smoothstep(-0.5, 2, drop) * smoothstep(11, 3, drop)
  }

  rgb(0.075, 0.056, 0.026) * (strength * (1 - @night))
}
