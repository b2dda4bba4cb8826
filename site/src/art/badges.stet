// A badge is a mark as the toymaker uses it: fretted from dark-stained wood, on a pale backing. It
// has the same contrast on any coat, and in any light.
import gpu
import graphics { RenderPass }
import shading { Quad, Rgb, Rgba, Vec2, direction, saturate, smoothstep, sqrt, transparent, vec2 }
import ../rules/horse { Color }
import ./marks { Mark }
import ./palette { cream, ink, paint }

// These are fractions of a mark's size.
const backing_width: F32 = 0.24
const edge_width: F32 = 0.09

// The shader takes every outline to have this many corners, so a shorter one repeats its last.
const corner_count = 16

const corners: List<Vec2> = Mark.all.flat_map(mark => {
  outline = mark.outline()
  List.filled_by(max(corner_count, outline.size), k => outline[min(k, outline.size - 1)])
})

expect corners.size == Mark.all.size * corner_count

// `size` is from its middle to the edge of its mark, across and down. `angle` is clockwise.
pub type Badge {
  pub readonly mark: Mark,
  stain: Rgb,
  pub readonly center: Vec2,
  size: Vec2,
  angle: F32,
}

pub fn Badge.new(color: Color, center: Vec2, size: Vec2, angle: F32 = 0) -> Badge {
  Badge { mark: marks.of(color), stain: ink * 0.4 + paint(color) * 0.025, center, size, angle }
}

pub fn Badge.covers(self, place: Vec2) -> Bool {
  (place - @center).length() < @size.y * 1.5 and @color_at(place, 0.02).a > 0.5
}

pub fn draw(edit pass: RenderPass, badges: [Badge], pixel_size: F32) {
  pass.draw_quads(
    gpu.Buffer.of(badges),
    :premultiplied,
    badge => Quad.square(badge.center, badge.size.y * 1.5 + pixel_size),
    (pixel, badge) => badge.color_at(pixel.position_2d(), pixel_size),
  )
}

fn Badge.color_at(self, place: Vec2, pixel_size: F32) -> Rgba {
  distance = from_mark(((place - @center) / @size).rotate(direction(-@angle)), @mark)
  soft = pixel_size * 0.6 / @size.y
  transparent
    .mix(ink.opaque(), smoothstep(soft, -soft, distance - backing_width - edge_width))
    .mix(cream.opaque(), smoothstep(soft, -soft, distance - backing_width))
    .mix(@stain.opaque(), smoothstep(soft, -soft, distance))
}

// How far a point is outside a mark's outline.
fn from_mark(point: Vec2, mark: Mark) -> F32 {
  first = Int(mark) * corner_count
  var nearest: F32 = 99, is_inside = false, from = corners[first + corner_count - 1]
  for k in 0..corner_count {
    to = corners[first + k]
    (side, offset) = (to - from, point - from)
    along = saturate(offset.dot(side) / max(side.length_squared(), 0.0001))
    nearest = min(nearest, (offset - side * along).length_squared())

    // From inside, a line to the right crosses an odd number of sides.
    if (from.y > point.y) != (to.y > point.y) and side.cross(offset) * side.y > 0 {
      is_inside = not is_inside
    }

    from = to
  }

  sqrt(nearest) * (if is_inside { -1 } else { 1 })
}
