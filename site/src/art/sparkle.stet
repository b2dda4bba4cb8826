// Small things in the air: confetti for a rosette, and fireflies in the garden at night.
import math { tau }
import shading { abs, direction, exp, noise, random, saturate, sin, smoothstep, vec2 }
import ../rules/bank { Shop }
import ../rules/horse { Color }
import ../world/layout
import ./daylight { Daylight }
import ./palette { gold, paint }
import ./shapes { Shape, box, disc }

const confetti_seconds: F32 = 4

// It bursts from over the shop's bench, slows in the air, and flutters down.
pub fn confetti(shop: Shop, age: F32) -> List<Shape> {
  if age >= confetti_seconds { return [] }
  source = layout.place(layout.bench(shop)) - vec2(0, 3)
  List.filled_by(120, k => {
    thrown = direction(random(k) * F32(tau)) * (random(k + 500) * 4.5 * (1 - exp(-4 * age)))
    fallen = vec2(sin(age * 3 + F32(k)) * 0.2, age * (0.5 + random(k + 900) * 0.6))
    width = 0.06 + 0.16 * abs(sin(age * 7 + F32(k)))
    box(source + thrown + fallen, width, 0.26, paint(Color.all[k % Color.all.size]))
      .turned(F32(k) + age * 2)
      .flat()
      .faded(saturate(confetti_seconds - age))
  })
}

pub fn fireflies(light: Daylight, time: F32) -> List<Shape> {
  if light.night == 0 { return [] }
  List.filled_by(40, k => {
    drift = vec2(noise(vec2(F32(k) * 3, time * 0.2)), noise(vec2(time * 0.25, F32(k) * 3)))
    at = vec2(F32(k) - 2.5, layout.floor_bottom) + drift * vec2(4, 3.4)
    disc(at, 0.06, gold * 3)
      .blurred(0.1)
      .faded(light.night * smoothstep(-0.2, 1, sin(time * 1.4 + F32(k) * 2.3)))
  })
}
