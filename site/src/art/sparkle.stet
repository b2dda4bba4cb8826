// Small things in the air: confetti for a rosette or a win, and fireflies in the garden at night.
import math { tau }
import shading { Vec2, abs, direction, exp, fract, noise, random, saturate, sin, smoothstep, vec2 }
import ../rules/bank { Shop }
import ../rules/horse { Color }
import ../world/layout
import ./daylight { Daylight }
import ./palette { cream, gold, paint, velvet }
import ./shapes { Shape, box, disc, stroke, taper }

const confetti_seconds: F32 = 4

// A rosette's bursts from over the shop's bench.
pub fn confetti(shop: Shop, age: F32) -> List<Shape> {
  burst(layout.place(layout.bench(shop)) - vec2(0, 3), age)
}

// A win brings a great rosette, which stays, and bursts all over the room. There are enough of
// those to last a few seconds even at a gallop.
pub fn celebration(age: F32) -> List<Shape> {
  var drawn = great_rosette(vec2(20, 10.4), smoothstep(0, 0.8, age))
  for k in 0..40 {
    drawn.append(
      burst(vec2(4 + fract(0.5 + F32(k) * 0.382) * 30, 3 + random(k) * 10), age - F32(k) * 0.6)
    )
  }

  drawn
}

// It has pleats of every color.
fn great_rosette(at: Vec2, size: F32) -> List<Shape> {
  tails = [F32(-1), 1].map(side => {
    taper(at + vec2(side * 0.75, 2.3) * size, 0.8 * size, 1.1 * size, 2.8 * size, velvet * 2)
      .turned(side * -0.3)
  })

  pleats = List.filled_by(18, k => {
    outward = direction(F32(k) * F32(tau) / 18) * size
    stroke(at + outward, at + outward * 1.75, 0.68 * size, paint(Color.all[k % Color.all.size]))
  })

  tails + pleats + [disc(at, 1.3 * size, cream), disc(at, 1.05 * size, gold)]
}

// Confetti slows in the air, and flutters down.
fn burst(source: Vec2, age: F32) -> List<Shape> {
  if not 0 <= age < confetti_seconds { return [] }
  List.filled_by(120, k => {
    thrown = direction(random(k) * F32(tau)) * (random(k + 500) * 4.5 * (1 - exp(-4 * age)))
    fallen = vec2(sin(age * 3 + F32(k)) * 0.2, age * (0.5 + random(k + 900) * 0.6))
    width = 0.06 + 0.16 * abs(sin(age * 7 + F32(k)))
    box(source + thrown + fallen, width, 0.26, paint(Color.all[k % Color.all.size]))
      .turned(F32(k) + age * 2)
      .flat()
      .faded(saturate(confetti_seconds - age))
  })
}

pub fn fireflies(light: Daylight, time: F32) -> List<Shape> {
  if light.night == 0 { return [] }
  List.filled_by(40, k => {
    drift = vec2(noise(vec2(F32(k) * 3, time * 0.2)), noise(vec2(time * 0.25, F32(k) * 3)))
    at = vec2(F32(k) - 2.5, layout.floor_bottom) + drift * vec2(4, 3.4)
    disc(at, 0.06, gold * 3)
      .blurred(0.1)
      .faded(light.night * smoothstep(-0.2, 1, sin(time * 1.4 + F32(k) * 2.3)))
  })
}
