// The carver, the painter and the two saddlers, with their tools.
import shading { Rgb, Vec2, cos, direction, fract, mix, random, sin, smoothstep, srgb, vec2 }
import ../rules/painter { Painter }
import ../rules/saddlers { Saddlers, most_in_a_row }
import ../world/crew { Crew }
import ../world/layout
import ./palette { brass, cream, ginger, ink, iron, leather, oak, paint, pine, skin, tin, water }
import ./person { Look, Mood, Pose, person }
import ./shapes { Shape, box, disc, oval, placed, shadow, stroke, taper }
import ./wall

const carver_look = Look {
  skin,
  shirt: srgb(0xb5482f),
  apron: leather,
  hair: :beard,
  hair_color: cream,
}

const painter_look = Look {
  skin,
  shirt: srgb(0x5577b0),
  apron: cream,
  hair: :beret,
  hair_color: ink,
}

const saddler_look = Look {
  skin: srgb(0xa86b45),
  shirt: srgb(0x3f9a86),
  apron: pine,
  hair: :bun,
  hair_color: ink,
}

const partner_look = Look {
  skin,
  shirt: srgb(0xd9a63c),
  apron: srgb(0x46603a),
  hair: :cap,
  hair_color: ginger,
}

// ## The carver

pub fn carver(crew: Crew, time: F32) -> List<Shape> {
  blow = crew.carving * (0.5 + 0.5 * sin(time * 22))
  mallet = [
    stroke(vec2(0, 0), vec2(0.35, -0.3), 0.12, oak),
    box(vec2(0.4, -0.34), 0.34, 0.52, pine, 0.08).turned(-0.7),
  ]
  pose = Pose { hand: vec2(0.6, -1.15).mix(vec2(0.7, -0.35), blow), time }
  placed(person(carver_look, pose, mallet), vec2(1, 7))
}

pub fn chips(crew: Crew, time: F32) -> List<Shape> {
  List.filled_by(10, k => {
    flown = fract(time * 2 + random(k))
    at = vec2(2 + (random(k + 20) - 0.5) * 3 * flown, 7.2 + flown * (flown * 4 - 3.4))
    oval(at, 0.22, 0.09, pine).turned(flown * 9 + F32(k)).flat().faded(crew.carving)
  })
}

// ## The painter

// He turns from the horse to the tub when there's a wash.
fn painter_place(crew: Crew) -> Vec2 { vec2(mix(27.6, 28.2, crew.washing), 6.8) }

fn painter_facing(crew: Crew) -> F32 {
  if crew.washing > 0.5 { 1 } else { -1 }
}

fn painter_hand(crew: Crew, time: F32) -> Vec2 {
  aiming = vec2(0.62 + sin(time * 11) * 0.1 * crew.spraying, -0.95 - 0.2 * crew.spraying)
  aiming.mix(vec2(0.75 + sin(time * 26) * 0.1, -1.45 + cos(time * 26) * 0.16), crew.washing)
}

// The place in the world of a point that's measured from his hand.
fn from_hand(crew: Crew, time: F32, offset: Vec2) -> Vec2 {
  painter_place(crew) + (painter_hand(crew, time) + offset) * vec2(painter_facing(crew), 1)
}

pub fn painter(state: Painter, crew: Crew, time: F32) -> List<Shape> {
  color = paint(state.gun)
  gun = [
    box(vec2(0.28, -0.22), 0.3, 0.36, color, 0.08).turned(0.6),
    stroke(vec2(0, -0.08), vec2(0.42, 0.28), 0.22, tin),
    disc(vec2(0.45, 0.3), 0.11, brass),
  ]
  mood: Mood = if state.stage is :washing(_, _) { :cross } else { :calm }
  pose = Pose { hand: painter_hand(crew, time), mood, time }
  hose(wall.pot(state.gun) - vec2(0, 0.3), from_hand(crew, time, vec2(0, 0)), color)
    + placed(tub(state, crew, time), layout.tub)
    + placed(person(painter_look, pose, gun), painter_place(crew), painter_facing(crew))
}

// The hose hangs from the pot that's in use.
fn hose(from: Vec2, to: Vec2, color: Rgb) -> List<Shape> {
  points = List.filled_by(17, k => {
    along = F32(k) / 16
    from.mix(to, along) + vec2(-4.5, 13 * along) * (along * (1 - along))
  })

  [(0.17, ink), (0.1, color)].flat_map(((width, shade)) => {
    List.filled_by(16, k => stroke(points[k], points[k + 1], F32(width), shade).flat())
  })
}

fn tub(state: Painter, crew: Crew, time: F32) -> List<Shape> {
  rinse = if state.stage is :washing(rinsed, _) { water.mix(paint(rinsed), 0.85) } else { water }
  basin: List<Shape> = [
    shadow(vec2(0, 0), 1.7),
    taper(vec2(0, -0.42), 1.6, 1.25, 0.94, tin, 0.12),
    box(vec2(0, -0.35), 1.36, 0.07, iron).flat().faded(0.4),
    oval(vec2(0, -0.86), 1.66, 0.56, tin),
    oval(vec2(0, -0.85), 1.36, 0.36, rinse).flat(),
  ]
  basin + List.filled_by(14, k => {
    risen = fract(time * 0.9 + random(k))
    at = vec2((random(k + 30) - 0.5) * (1.2 + risen), -0.9 - risen * risen * 1.7)
    disc(at, 0.08 + random(k + 60) * 0.13, cream.mix(rinse, 0.3))
      .flat()
      .faded(crew.washing * (1 - risen))
  })
}

// The mist from the gun, which is drawn over the horse.
pub fn spray(state: Painter, crew: Crew, time: F32) -> List<Shape> {
  nozzle = from_hand(crew, time, vec2(0.5, 0.35))
  List.filled_by(44, k => {
    flown = fract(time * 3.5 + random(k))
    at = nozzle + direction(1.72 + (random(k + 50) - 0.5) * 0.95) * (flown * 1.85)
    puff = if k % 2 == 0 {
      disc(at, 0.04 + flown * 0.2, paint(state.gun)).blurred(0.14).faded(0.6)
    } else {
      disc(at, 0.045, paint(state.gun)).flat()
    }

    puff.faded(crew.spraying * smoothstep(1, 0.6, flown))
  })
}

// ## The saddlers

// They stand on either side of the bench, or of the tea table.
pub fn saddlers(state: Saddlers, crew: Crew, time: F32) -> List<Shape> {
  mood: Mood = if state.stage is :at_tea(_) {
    :content
  } else if state.in_a_row == most_in_a_row {
    :strained
  } else {
    :calm
  }

  between = (layout.place(layout.bench(:saddlers)) - vec2(0, 0.95)).mix(
    layout.tea_table + vec2(0, 0.1),
    crew.resting,
  )
  apart = vec2(mix(1.05, 1.5, crew.resting), 0)
  placed(saddler(saddler_look, mood, crew, time), between - apart)
    + placed(saddler(partner_look, mood, crew, time + 1.3), between + apart, -1)
}

fn saddler(look: Look, mood: Mood, crew: Crew, time: F32) -> List<Shape> {
  stitching = vec2(0.7, -0.3) + direction(time * 18) * 0.13
  sipping = vec2(0.55, -1.3 + sin(time * 3) * 0.22)
  hand = vec2(0.4, -0.72).mix(stitching, crew.saddling).mix(sipping, crew.resting)
  stride = smoothstep(0, 0.3, crew.resting * (1 - crew.resting))
  person(look, Pose { hand, mood, stride, time }, if mood == :content { teacup(time) } else { [] })
}

fn teacup(time: F32) -> List<Shape> {
  cup: List<Shape> = [taper(vec2(0.14, -0.16), 0.4, 0.26, 0.3, cream, 0.06)]
  cup + List.filled_by(4, k => {
    risen = fract(time * 0.6 + F32(k) / 4)
    disc(vec2(0.14 + sin(risen * 7) * 0.08, -0.35 - risen * 0.8), 0.07, cream)
      .blurred(0.08)
      .faded(0.7 * (1 - risen))
  })
}
