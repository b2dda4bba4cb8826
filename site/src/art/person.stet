// A peg doll of a person, standing at the origin and facing right.
import shading { Rgb, Vec2, abs, fract, sin, vec2 }
import ./palette { blush, ink, iron, water }
import ./shapes { Shape, box, disc, oval, placed, shadow, stroke, taper }

pub type Hair = beret | bun | beard | cap

pub data Look { skin: Rgb, shirt: Rgb, apron: Rgb, hair: Hair, hair_color: Rgb }

pub type Mood = calm | cross | strained | content

// `stride` goes from 0 for standing to 1 for walking.
pub data Pose { hand: Vec2, mood: Mood = :calm, stride: F32 = 0, time: F32 }

// Whatever is `held` is drawn round the origin, and put in the hand.
pub fn person(look: Look, pose: Pose, held: [Shape] = []) -> List<Shape> {
  step = sin(pose.time * 14) * pose.stride
  bob = vec2(0, sin(pose.time * 2.3) * 0.02 - abs(step) * 0.08)
  var drawn: List<Shape> = [
    shadow(vec2(0, 0), 1.3),
    oval(vec2(0.24 - step * 0.25, -0.08), 0.46, 0.24, iron),
    oval(vec2(-0.14 + step * 0.25, -0.05), 0.46, 0.24, iron),
    taper(vec2(0, -0.85) + bob, 0.7, 1.16, 1.4, look.shirt, 0.26),
    taper(vec2(0.12, -0.74) + bob, 0.44, 0.84, 1.04, look.apron, 0.12),
  ]
  drawn.append(placed(head(look, pose), vec2(0.03, -1.86) + bob * 1.5))
  drawn.push(stroke(vec2(-0.04, -1.24) + bob, pose.hand, 0.28, look.shirt))
  drawn.append(placed(held, pose.hand))
  drawn.push(disc(pose.hand, 0.14, look.skin))
  drawn
}

fn head(look: Look, pose: Pose) -> List<Shape> {
  skull: List<Shape> = [
    disc(vec2(-0.1, -0.05), 0.41, look.hair_color),
    disc(vec2(0.04, 0.02), 0.39, look.skin),
    disc(vec2(0, 0.13), 0.09, blush).flat().faded(0.7),
  ]
  skull + hair(look) + face(pose) + [oval(vec2(0.4, 0.06), 0.24, 0.19, look.skin.mix(blush, 0.4))]
}

fn hair(look: Look) -> List<Shape> {
  color = look.hair_color
  match look.hair {
    :beret => [
      oval(vec2(0.27, 0.19), 0.44, 0.15, color),
      disc(vec2(-0.1, -0.55), 0.07, look.shirt * 0.4),
      oval(vec2(-0.06, -0.36), 1, 0.36, look.shirt * 0.4).turned(-0.2),
    ]
    :bun => [
      disc(vec2(-0.32, -0.46), 0.22, color),
      oval(vec2(0, -0.3), 0.76, 0.34, color).turned(-0.15),
    ]
    :beard => [taper(vec2(0.17, 0.42), 0.62, 0.24, 0.6, color, 0.12)]
    :cap => [
      oval(vec2(0.3, -0.24), 0.6, 0.15, look.apron),
      oval(vec2(-0.02, -0.33), 0.82, 0.36, look.apron),
    ]
  }
}

fn face(pose: Pose) -> List<Shape> {
  is_shut = pose.mood == :content or fract(pose.time * 0.3) < 0.04
  eye = if is_shut {
    box(vec2(0.2, -0.03), 0.15, 0.04, ink)
  } else {
    disc(vec2(0.2, -0.04), 0.05, ink)
  }

  match pose.mood {
    :calm | :content => [eye]
    :cross => [
      eye,
      stroke(vec2(0.08, -0.18), vec2(0.32, -0.08), 0.07, ink),
      oval(vec2(0.22, 0.3), 0.17, 0.12, ink),
    ]
    :strained => [
      eye,
      stroke(vec2(0.1, -0.12), vec2(0.3, -0.19), 0.05, ink),
      sweat(pose.time),
      sweat(pose.time + 0.4),
    ]
  }
}

fn sweat(time: F32) -> Shape {
  fallen = fract(time * 1.2)
  oval(vec2(-0.4 - fallen * 0.45, -0.45 + fallen * (fallen - 0.5) * 1.4), 0.15, 0.2, water)
    .flat()
    .faded(1 - fallen * fallen)
}
