// What hangs on the back wall.
import shading { Vec2, abs, direction, mix, sin, vec2 }
import ../rules/bank { Shop }
import ../rules/horse { Color }
import ../rules/ledger { Ledger }
import ../world/bunting { Bunting, most_flags }
import ./badges { Badge }
import ./daylight { Daylight }
import ./palette { brass, cream, gold, oak, paint, teal, tin, velvet }
import ./shapes { Shape, box, disc, oval, placed, stroke, taper }

const flag_spacing: F32 = 0.56
const rosettes_shown = 24

// Each end of the bunting's string is at the top of a swag.
const string_start: F32 = -15.2
const string_end: F32 = 53.2

pub fn windows(light: Daylight) -> List<Shape> {
  window = [
    box(vec2(0, 0), 2.9, 1.9, cream, 0.1),
    box(vec2(0, 0), 2.55, 1.55, light.sky()),
    oval(vec2(-0.5, -0.25), 1.1, 0.34, cream).blurred(0.08).faded(1 - light.night),
    disc(vec2(0.65, -0.35), 0.22, cream).flat().faded(light.night * light.night),
    box(vec2(0, 0.58), 2.5, 0.34, teal.mix(light.sky(), 0.3)).flat(),
    box(vec2(0, 0), 0.14, 1.6, cream).flat(),
    box(vec2(0, 0.05), 2.6, 0.1, cream).flat(),
    box(vec2(0, 0.95), 3.3, 0.2, oak),
  ]
  daylight.windows.flat_map(at => placed(window, at))
}

// The string runs from right to left in swags, and the flags slide along it.
pub fn flags(bunting: Bunting, time: F32) -> List<Shape> {
  knots = List.filled_by(101, k => on_string(mix(string_start, string_end, F32(k) / 100)))
  var drawn = List.filled_by(100, k => stroke(knots[k], knots[k + 1], 0.04, cream).flat())
    + [string_start, string_end].flat_map(x => placed(peg(), on_string(x)))

  for k, color in bunting.flags {
    slid = F32(k) - bunting.slack
    x = 37.5 - slid * flag_spacing
    angle = (on_string(x + 0.2).y - on_string(x - 0.2).y) * 2 + sin(time * 2 + x) * 0.06
    center = on_string(x) + vec2(0, 0.33).rotate(direction(angle))

    // A flag grows as it's hoisted, and dwindles before it's taken down.
    size = min(min(slid + 1, F32(most_flags - 1) - slid), 1)
    if size > 0.1 {
      drawn.push(taper(center, 0.54 * size, 0, 0.72 * size, paint(color)).turned(angle))
    }
  }

  drawn
}

// The string is tied to it, with a tassel.
fn peg() -> List<Shape> {
  [
    taper(vec2(0, 0.65), 0.12, 0.38, 0.7, gold),
    disc(vec2(0, 0.12), 0.25, oak),
    disc(vec2(0, 0.12), 0.13, brass * 1.4),
  ]
}

fn on_string(x: F32) -> Vec2 { vec2(x, 0.12 + 0.36 * abs(sin(x * 0.4134))) }

pub fn pot(color: Color) -> Vec2 { vec2(24.3 + F32(Int(color)) * 0.85, 2.55) }

pub fn paint_shelf() -> List<Shape> {
  Color.all.flat_map(color => placed(paint_pot(color), pot(color)))
    + [box(vec2(26.43, 3.02), 5.5, 0.2, oak)]
}

pub fn pot_badges() -> List<Badge> {
  Color.all.map(color => Badge(color, pot(color) + vec2(0, 0.07), vec2(0.2, 0.2)))
}

pub fn paint_pot(color: Color) -> List<Shape> {
  [
    box(vec2(0, 0), 0.68, 0.76, tin, 0.07),
    box(vec2(0, 0.07), 0.6, 0.5, paint(color)).flat(),
    oval(vec2(0, -0.35), 0.68, 0.24, paint(color)),
    stroke(vec2(0.16, -0.3), vec2(0.16, -0.15), 0.1, paint(color)).flat(),
  ]
}

// The latest rosettes are pinned along the paneling. The painter's are teal, and the saddlers' red.
pub fn rosettes(ledger: Ledger) -> List<Shape> {
  won = ledger.entries.flat_map(entry => Shop.all.filter(shop => entry.tally(shop).has_rosette()))
  var drawn = List<Shape>()
  for k, shop in won[max(won.size - rosettes_shown, 0)..] {
    drawn.append(placed(rosette(shop), vec2(7.6 + F32(k) * 0.66, 3.48)))
  }

  drawn
}

fn rosette(shop: Shop) -> List<Shape> {
  ribbon = if shop == :painter { teal * 2.5 } else { velvet * 2 }
  [
    box(vec2(-0.1, 0.32), 0.19, 0.5, ribbon).turned(0.25),
    box(vec2(0.1, 0.32), 0.19, 0.5, ribbon).turned(-0.25),
    disc(vec2(0, 0), 0.3, ribbon),
    disc(vec2(0, 0), 0.17, gold),
  ]
}
