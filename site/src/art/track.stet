// The track that the horses follow.
import shading { Rgb, Vec2, srgb }
import ../rules/bank { LaneId, Shop }
import ../rules/line { Line }
import ../world/layout
import ./palette { brass }
import ./shapes { Shape, disc, stroke }

const runner: Rgb = srgb(0x3d2a26)
const gravel: Rgb = srgb(0xb9a27c)

// A stretch of the route, between two distances along it.
data Stretch { from: F32, to: F32, lane: LaneId = 2 }

pub fn track(line: Line) -> List<Shape> {
  var stretches: List<Stretch> = [
    Stretch { from: 1.5, to: layout.gate(:painter) },
    Stretch { from: layout.bench(:painter) - 1.5, to: layout.gate(:saddlers) },
    Stretch { from: layout.bench(:saddlers) - 1.5, to: layout.garden_start - 4.2 },
  ]
  for shop in Shop.all {
    for lane, built in line.bank(shop).lanes {
      if built.stalls == 0 and built.horses.is_empty() { continue }
      stretches.push(Stretch { from: layout.gate(shop), to: layout.bench(shop) - 1.5, lane })
    }
  }

  // Each layer is laid on every stretch before the next, so that the junctions merge.
  Stretch { from: layout.garden_start - 4, to: layout.wagon_door + 1 }.laid(0.9, gravel)
    + stretches.flat_map(stretch => stretch.laid(0.46, runner))
    + stretches.flat_map(stretch => stretch.studs())
}

// Straight parts take one stroke each, and curves take many short ones.
fn Stretch.laid(self, width: F32, color: Rgb) -> List<Shape> {
  points = @points(0.3)
  var strokes = List<Shape>(), start = points[0]
  for k in 1..points.size {
    if points.get(k + 1)?.y == start.y and points[k].y == start.y { continue }
    strokes.push(stroke(start, points[k], width, color).flat())
    start = points[k]
  }

  strokes
}

// The ends have no studs, since they would crowd together where the lanes meet.
fn Stretch.studs(self) -> List<Shape> {
  Stretch { ..self, from: @from + 1, to: @to - 1 }.points(0.6)
    .map(at => disc(at, 0.035, brass * 0.6).flat())
}

fn Stretch.points(self, gap: F32) -> List<Vec2> {
  steps = ((@to - @from) / gap).to_int_clamped(1, 999)
  List.filled_by(steps + 1, k => layout.place(@from + (@to - @from) * F32(k) / F32(steps), @lane))
}
