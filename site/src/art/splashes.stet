// Paint in the air, and paint on the floor.
import gpu
import graphics { RenderPass }
import shading { Quad, Rgb, Rgba, Vec2, direction, exp, noise, smoothstep, vec2, white }
import ../world/spills { Splash }
import ./palette
import ./shapes { Shape, blend, from_limb, stroke }
import ./variety { luck }

// The floor is seen at a slant, so what lies on it is squashed.
const slant: Vec2 = vec2(1, 0.62)

pub data Splat { at: Vec2, radius: F32, color: Rgb, pattern: F32, wetness: F32, strength: F32 }

pub fn drops(splashes: [Splash]) -> List<Shape> {
  splashes.filter(splash => splash.is_flying()).map(splash => {
    stroke(
      splash.in_air(0.03),
      splash.in_air(),
      0.12 + splash.radius * 0.4,
      palette.paint(splash.color),
    )
  })
}

pub fn draw(edit pass: RenderPass, splashes: [Splash], pixel_size: F32) {
  pass.draw_quads(
    gpu.Buffer.of(splashes.filter(splash => splash.has_landed()).map(splat_of)),
    :alpha,
    splat => Quad.rectangle(splat.at, slant * (splat.radius * 4.4), 0),
    (pixel, splat) => splat.color_at(pixel.position_2d(), pixel_size),
  )
}

// It spreads quickly as it lands, and dries slowly.
fn splat_of(splash: Splash) -> Splat {
  Splat {
    at: splash.at,
    radius: splash.radius * (1 - 0.7 * exp(-14 * splash.seconds_on_floor())),
    color: palette.paint(splash.color),
    pattern: splash.pattern,
    wetness: exp(-splash.seconds_on_floor() / 25),
    strength: splash.strength,
  }
}

fn Splat.color_at(self, place: Vec2, pixel_size: F32) -> Rgba {
  point = (place - @at) / (slant * @radius)
  softness = pixel_size / @radius
  distance = @distance(point)
  rim = smoothstep(-0.16, 0, distance) * 0.22
  shine = smoothstep(0.06, 0, from_limb(point, vec2(-0.42, -0.2), 0.02, vec2(-0.15, -0.45), 0.05))
  color = (@color * (0.62 + 0.38 * @wetness - rim)).mix(white, shine * @wetness * 0.5)
  color.with_alpha(smoothstep(softness, -softness, distance) * @strength)
}

// A lumpy pool with fingers reaching out of it, and a bead at the end of each.
fn Splat.distance(self, point: Vec2) -> F32 {
  var distance = point.length() - 0.62 - 0.4 * noise(point * 1.3 + @pattern)
  for k in 0..7 {
    chance = luck(@pattern * 9, F32(k))
    tip = direction(F32(k) * 0.9 + chance * 0.7 + @pattern) * (1 + chance * chance)
    finger = from_limb(point, tip * 0.4, 0.12, tip * 0.8, 0.04)
    bead = (point - tip).length() - 0.18 + chance * 0.06
    distance = blend(distance, blend(finger, bead, width: 0.16), width: 0.3)
  }

  distance
}
