// The apprentice and the cat.
import shading { Vec2, sin, srgb, vec2 }
import ../world/apprentice { Apprentice }
import ../world/cat { Cat, Print }
import ./palette { blush, cream, ginger, ink, oak, paint, teal, walnut }
import ./person { Look, Pose, person }
import ./shapes { Shape, box, disc, oval, placed, shadow, stroke, taper }

const apprentice_look = Look {
  skin: srgb(0xd49a6a),
  shirt: srgb(0xe9e2d0),
  apron: srgb(0x7a5aa8),
  hair: :cap,
  hair_color: walnut,
}

pub fn apprentice(boy: Apprentice, time: F32) -> List<Shape> {
  sweep = sin(time * 9) * boy.mopping
  head = vec2(0.12 + boy.mopping * 0.4 + sweep * 0.4, 0.9)
  mop = [stroke(head * -0.9, head, 0.13, oak)][..] + List.filled_by(
    5,
    k => stroke(head, head + vec2(F32(k) * 0.17 - 0.34 - sweep * 0.15, 0.2), 0.17, cream),
  )
  pose = Pose { hand: vec2(0.5 + sweep * 0.08, -1.05), stride: boy.body.stride, time }
  placed(person(apprentice_look, pose, mop), boy.body.at, boy.body.facing)
}

pub fn paw_prints(prints: [Print]) -> List<Shape> {
  prints.flat_map(print => {
    pads = [vec2(0, 0), vec2(-0.1, -0.055), vec2(-0.125, 0), vec2(-0.1, 0.055)]
    pads.map(pad => {
      radius: F32 = if pad.x == 0 { 0.065 } else { 0.03 }
      disc(print.at + pad, radius, paint(print.color)).flat().faded(min(print.strength * 2, 1))
    })
  })
}

pub fn tabby(pet: Cat, time: F32) -> List<Shape> {
  body = if pet.is_asleep() { curled(time) } else { prowling(time) }
  [oval(cat.cushion, 1.6, 0.62, teal * 1.5)][..] + placed(body, pet.body.at, pet.body.facing)
}

fn curled(time: F32) -> List<Shape> {
  breath = sin(time * 1.8) * 0.025
  [
    oval(vec2(-0.08, -0.22 - breath / 2), 1.04, 0.56 + breath, ginger),
    stroke(vec2(-0.5, -0.04), vec2(0.05, 0.04), 0.19, ginger),
  ][..]
    + stripes(vec2(-0.2, -0.36))
    + placed(head(0.03), vec2(0.33, -0.18))
}

fn prowling(time: F32) -> List<Shape> {
  var drawn: List<Shape> = [shadow(vec2(0, 0), 1)]
  for k, hip in [-0.3, -0.22, 0.22, 0.3] {
    foot = F32(hip) + sin(time * 9 + F32(k) * 3.14) * 0.13
    drawn.push(stroke(vec2(F32(hip), -0.35), vec2(foot, -0.04), 0.16, ginger))
  }

  drawn.push(stroke(vec2(-0.4, -0.48), vec2(-0.58 + sin(time * 3) * 0.1, -1), 0.16, ginger))
  drawn.push(box(vec2(0, -0.42), 0.95, 0.4, ginger, 0.19))
  drawn + stripes(vec2(-0.1, -0.51)) + placed(head(0.08), vec2(0.48, -0.62))
}

fn stripes(at: Vec2) -> List<Shape> {
  [-0.16, 0.0, 0.16].map(x => taper(at + vec2(F32(x), 0), 0.09, 0.03, 0.18, ginger * 0.45).flat())
}

fn head(eye_height: F32) -> List<Shape> {
  [
    taper(vec2(-0.13, -0.24), 0, 0.24, 0.24, ginger).turned(-0.3),
    taper(vec2(0.13, -0.24), 0, 0.24, 0.24, ginger).turned(0.3),
    oval(vec2(0, 0), 0.54, 0.46, ginger),
    oval(vec2(-0.07, -0.02), 0.08, eye_height, ink).flat(),
    oval(vec2(0.13, -0.02), 0.08, eye_height, ink).flat(),
    disc(vec2(0.03, 0.07), 0.035, blush).flat(),
  ]
}
