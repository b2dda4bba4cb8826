// Flat shapes with inked edges, from which the furniture and the people are put together.
import gpu
import graphics { RenderPass }
import shading { Quad, Rgb, Rgba, Vec2, abs, clamp, direction, saturate, smoothstep, vec2 }
import ./palette { ink }

const ink_width: F32 = 0.035

// Every shape but an oval is a trapezoid with rounded corners, which can also be a box, a triangle
// or a stroke. `down` is the direction of its axis, and `top`, `bottom` and `reach` are half of its
// two widths and its length, before they're grown by `rounding`.
pub data Shape {
  center: Vec2,
  down: Vec2 = vec2(0, 1),
  top: F32,
  bottom: F32,
  reach: F32,
  rounding: F32 = 0,
  is_oval: Bool = false,
  color: Rgb,
  opacity: F32 = 1,
  blur: F32 = 0,
  is_inked: Bool = true,
}

pub fn taper(
  center: Vec2,
  top: F32,
  bottom: F32,
  height: F32,
  color: Rgb,
  rounding: F32 = 0.03,
) -> Shape {
  Shape {
    center,
    top: max(top / 2 - rounding, 0),
    bottom: max(bottom / 2 - rounding, 0),
    reach: max(height / 2 - rounding, 0.001),
    rounding,
    color,
  }
}

pub fn box(center: Vec2, width: F32, height: F32, color: Rgb, rounding: F32 = 0.03) -> Shape {
  taper(center, width, width, height, color, rounding)
}

pub fn oval(center: Vec2, width: F32, height: F32, color: Rgb) -> Shape {
  Shape { ..box(center, width, height, color, 0), is_oval: true }
}

pub fn disc(center: Vec2, radius: F32, color: Rgb) -> Shape {
  stroke(center, center, radius * 2, color)
}

pub fn stroke(from: Vec2, to: Vec2, width: F32, color: Rgb) -> Shape {
  Shape {
    center: (from + to) / 2,
    down: (to - from).normalize() else vec2(0, 1),
    top: 0,
    bottom: 0,
    reach: max((to - from).length() / 2, 0.001),
    rounding: width / 2,
    color,
  }
}

pub fn shadow(center: Vec2, width: F32) -> Shape {
  oval(center, width, width * 0.25, ink).faded(0.35).blurred(0.12)
}

// The same shape without its inked edge.
pub fn Shape.flat(self) -> Shape { Shape { ..self, is_inked: false } }

pub fn Shape.faded(self, opacity: F32) -> Shape { Shape { ..self, opacity: @opacity * opacity } }

pub fn Shape.blurred(self, blur: F32) -> Shape { Shape { ..self, blur, is_inked: false } }

// Turns it clockwise about its center.
pub fn Shape.turned(self, angle: F32) -> Shape {
  Shape { ..self, down: @down.rotate(direction(angle)) }
}

// Takes shapes that were drawn round the origin and facing right, and stands them at a place. With
// a negative `facing` they're mirrored.
pub fn placed(shapes: [Shape], at: Vec2, facing: F32 = 1) -> List<Shape> {
  mirror = vec2(if facing < 0 { -1 } else { 1 }, 1)
  shapes.map(shape => Shape {
    ..shape,
    center: at + shape.center * mirror,
    down: shape.down * mirror,
  })
}

// Whether nothing behind the shape can be seen at this point.
pub fn Shape.hides(self, point: Vec2) -> Bool { @color_at(point, 0.02).a == 1 }

// `pixel_size` is in the world's units. Later shapes cover earlier ones.
pub fn draw(edit pass: RenderPass, shapes: [Shape], pixel_size: F32) {
  pass.draw_quads(
    gpu.Buffer.of(shapes),
    :alpha,
    shape => shape.quad(pixel_size),
    (pixel, shape) => shape.color_at(pixel.position_2d(), pixel_size),
  )
}

fn Shape.quad(self, pixel_size: F32) -> Quad {
  margin = @rounding + @blur + pixel_size
  across = @down.perpendicular() * (max(@top, @bottom) + margin)
  Quad { center: @center, across, down: @down * (@reach + margin) }
}

fn Shape.color_at(self, point: Vec2, pixel_size: F32) -> Rgba {
  offset = point - @center
  distance = @distance(vec2(abs(offset.cross(@down)), offset.dot(@down)))
  softness = @blur + pixel_size * 0.7
  coverage = smoothstep(softness, -softness, distance) * @opacity
  if not @is_inked { return @color.with_alpha(coverage) }

  // An inked shape is a little darker toward its foot, as though it were lit from above.
  lit = @color * (1 - 0.16 * clamp(offset.y / (@reach + @rounding + 0.1), -0.4, 1))
  lit.mix(ink, 0.85 * smoothstep(-softness, softness, distance + ink_width)).with_alpha(coverage)
}

// How far outside the shape a point is, given the point's place across and down the shape's axis.
fn Shape.distance(self, point: Vec2) -> F32 {
  if @is_oval { return from_oval(point, vec2(@top, @reach)) }

  (corner, side) = (vec2(@top, -@reach), vec2(@bottom - @top, 2 * @reach))
  to_side = point - corner - side * saturate((point - corner).dot(side) / side.dot(side))
  end_width = if point.y < 0 { @top } else { @bottom }
  to_end = vec2(max(point.x - end_width, 0), abs(point.y) - @reach)
  is_inside = to_side.x < 0 and to_end.y < 0
  min(to_side.length(), to_end.length()) * (if is_inside { -1 } else { 1 }) - @rounding
}

// This is close to the true distance near the oval's edge, which is where it matters.
pub fn from_oval(point: Vec2, radii: Vec2) -> F32 {
  scaled = max((point / radii).length(), 0.0001)
  (scaled - 1) * scaled / max((point / (radii * radii)).length(), 0.0001)
}

// How far a point is outside a limb whose radius changes from one end to the other.
pub fn from_limb(point: Vec2, from: Vec2, from_radius: F32, to: Vec2, to_radius: F32) -> F32 {
  along = saturate((point - from).dot(to - from) / (to - from).length_squared())
  (point - from.mix(to, along)).length() - from_radius - (to_radius - from_radius) * along
}

// Joins two parts, given the distances from them, with a seam that's rounded over this width.
pub fn blend(first: F32, second: F32, width: F32 = 0.06) -> F32 {
  overlap = max(width - abs(first - second), 0)
  min(first, second) - overlap * overlap / (4 * width)
}
