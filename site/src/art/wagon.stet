// The covered wagon at the end of the garden path, which takes the horses that are shipped. Its
// measurements are from where the path meets its door.
import math { pi }
import shading { Vec2, direction, vec2 }
import ../world/layout { wagon_length }
import ./palette { brass, cream, gold, ink, oak, teal, velvet, walnut }
import ./shapes { Shape, box, disc, oval, placed, shadow, stroke }

// The horses pass in front of these.
pub fn doorway() -> List<Shape> {
  placed(
    [
      shadow(vec2(wagon_length / 2, 0.6), wagon_length + 1),
      stroke(vec2(wagon_length, 0), vec2(wagon_length + 1.9, 0.55), 0.18, oak),
      box(vec2(-0.3, 0.05), 1.1, 0.7, oak, 0.06),
      oval(vec2(0.15, -1), 1.3, 2.6, cream * 0.8),
      oval(vec2(0.15, -0.98), 0.95, 2.25, ink),
    ],
    layout.place(layout.wagon_door),
  )
}

// The horses pass behind these.
pub fn side() -> List<Shape> {
  middle = wagon_length / 2
  var drawn: List<Shape> = [box(vec2(middle, -1.3), wagon_length, 2, cream, 0.3)]
  for k in 0..5 {
    drawn.push(box(vec2(middle + F32(k - 2) * 0.84, -1.3), 0.4, 1.92, velvet * 1.6).flat())
  }

  drawn.push(box(vec2(middle, -0.15), wagon_length + 0.1, 1.2, teal * 1.5, 0.1))
  drawn.push(box(vec2(middle, -0.68), wagon_length + 0.25, 0.2, gold))
  placed(
    drawn + wheel(vec2(0.95, 0.3)) + wheel(vec2(wagon_length - 0.95, 0.3)),
    layout.place(layout.wagon_door),
  )
}

fn wheel(hub: Vec2) -> List<Shape> {
  spokes = List.filled_by(4, k => {
    reach = direction(F32(k) * F32(pi) / 4) * 0.46
    stroke(hub - reach, hub + reach, 0.08, gold).flat()
  })

  [disc(hub, 0.62, oak), disc(hub, 0.47, walnut).flat()][..] + spokes + [disc(hub, 0.15, brass)]
}
