// What lies and stands about on the floor.
import shading { Rgb, Vec2, random, srgb, vec2 }
import ../rules/horse { Color }
import ../world/layout
import ./daylight { Daylight }
import ./palette { cream, gold, iron, leather, oak, paint, pine, teal, tin, velvet, walnut }
import ./shapes { Shape, box, disc, oval, placed, shadow, stroke, taper }
import ./wall

const canvas: Rgb = srgb(0xb5a68f)

pub fn rugs() -> List<Shape> {
  [
    box(vec2(27.8, 7.2), 6.6, 3.7, canvas, 0.12).turned(0.02),
    box(vec2(27.8, 7.2), 6.2, 3.3, canvas * 1.15, 0.1).turned(0.02).flat(),
    box(vec2(11.8, 14.6), 4, 2.7, velvet * 0.8, 0.1),
    box(vec2(11.8, 14.6), 3.6, 2.3, gold * 0.45).flat(),
    box(vec2(11.8, 14.6), 3.45, 2.15, velvet * 0.8).flat(),
  ][..]
    + braided_rug()
    + shavings()
}

fn braided_rug() -> List<Shape> {
  List.filled_by(4, ring => {
    (size, color) = (1 - F32(ring) * 0.17, if ring % 2 == 0 { teal } else { canvas })
    oval(layout.tea_table, 4.8 * size, 1.9 * size, color).flat()
  })
}

fn shavings() -> List<Shape> {
  List.filled_by(46, k => {
    at = vec2(0.4 + random(k) * random(k + 99) * 4.5, 6.2 + random(k + 200) * 2.9)
    oval(at, 0.24, 0.09, pine).turned(random(k + 300) * 6).flat().faded(0.8)
  })
}

pub fn standing(spare_timber: Int) -> List<Shape> {
  placed(logs(), vec2(4.6, 5.5))
    + placed(timber_pile(spare_timber), layout.timber_pile)
    + placed(tea_table(), layout.tea_table)
    + placed(saddle_rack(), vec2(10.6, 18))
    + placed(barrel(:cherry), vec2(35.2, 18.1))
    + placed(barrel(:cornflower), vec2(36.6, 17.8))
    + placed(barrel(:buttercup), vec2(32.6, 5.2))
    + placed(wall.paint_pot(:fern), vec2(33.9, 17.9))
}

// The spare timber is here, with a plank for each stall that could be built.
fn timber_pile(planks: Int) -> List<Shape> {
  [
    shadow(vec2(0, 0), 3),
    box(vec2(-0.8, -0.08), 0.3, 0.3, walnut),
    box(vec2(0.8, -0.08), 0.3, 0.3, walnut),
  ][..]
    + List.filled_by(planks, k => {
      (layer, column) = (F32(k / 4), F32(k % 4))
      at = vec2(column * 0.62 - 0.93 + (random(k) - 0.5) * 0.08, -0.3 - layer * 0.17)
      box(at, 0.62, 0.2, pine * (0.85 + random(k + 70) * 0.2))
    })
}

fn logs() -> List<Shape> {
  ends = [
    vec2(-0.7, -0.35), vec2(0, -0.35), vec2(0.7, -0.35), vec2(-0.35, -0.93), vec2(0.35, -0.93),
  ]
  [shadow(vec2(0, 0), 2.5)][..] + ends.flat_map(at => [
    disc(at, 0.37, walnut),
    disc(at, 0.28, pine).flat(),
    disc(at, 0.17, oak).flat(),
    disc(at, 0.13, pine).flat(),
  ])
}

fn tea_table() -> List<Shape> {
  [
    shadow(vec2(0, 0), 1.5),
    taper(vec2(0, -0.4), 0.2, 0.55, 0.85, walnut),
    oval(vec2(0, -0.85), 1.7, 0.62, cream),
    stroke(vec2(0.2, -1.1), vec2(0.45, -1.32), 0.14, tin),
    disc(vec2(0, -1.42), 0.08, tin),
    oval(vec2(0, -1.14), 0.62, 0.54, tin),
  ]
}

fn saddle_rack() -> List<Shape> {
  var drawn: List<Shape> = [
    shadow(vec2(0, 0), 4),
    stroke(vec2(-1.5, -0.8), vec2(-1.75, 0), 0.2, oak),
    stroke(vec2(1.5, -0.8), vec2(1.75, 0), 0.2, oak),
    box(vec2(0, -0.8), 4, 0.24, oak),
  ]
  for k in 0..4 {
    x = F32(k) * 0.86 - 1.29
    (trim, cloth, seat) = if k % 2 == 0 { (gold, velvet, gold) } else { (walnut, leather, leather) }
    drawn.push(box(vec2(x, -0.62), 0.66, 0.66, trim, 0.24))
    drawn.push(box(vec2(x, -0.66), 0.46, 0.48, cloth, 0.16).flat())
    drawn.push(oval(vec2(x, -0.95), 0.62, 0.26, seat))
  }

  drawn
}

fn barrel(color: Color) -> List<Shape> {
  [
    shadow(vec2(0, 0), 1.5),
    box(vec2(0, -0.62), 1.2, 1.36, oak, 0.3),
    box(vec2(0, -0.3), 1.2, 0.11, iron).flat(),
    box(vec2(0, -0.8), 1.2, 0.11, iron).flat(),
    oval(vec2(0, -1.2), 1.06, 0.42, paint(color)),
    stroke(vec2(-0.2, -1.1), vec2(-0.2, -0.62), 0.13, paint(color)).flat(),
  ]
}

// The lanterns along the garden path are lit at night.
pub fn lanterns(light: Daylight) -> List<Shape> {
  lantern = [
    disc(vec2(0, -0.5), 0.5, gold).blurred(0.7).faded(light.night * 0.6),
    box(vec2(0, -0.12), 0.5, 0.14, iron),
    taper(vec2(0, -0.44), 0.46, 0.34, 0.54, tin.mix(gold * 1.6, light.night)),
    taper(vec2(0, -0.8), 0.1, 0.62, 0.26, iron),
  ]
  daylight.lanterns.flat_map(at => placed(lantern, at))
}
