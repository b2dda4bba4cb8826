// A rocking horse, which a shader cuts out of one quad. Its measurements are from the floor under
// its rockers, with x forward and y up.
import gpu
import graphics { RenderPass }
import shading {
  Quad, Rgb, Rgba, Vec2, abs, direction, floor, fract, noise, sign, sin, smoothstep, transparent,
  vec2,
}
import ../world/troop { Puppet }
import ./badges { Badge }
import ./marks
import ./palette { alarm, cream, gold, ink, leather, oak, pine, velvet, walnut }
import ./shapes { Shape, blend, from_limb, from_oval }
import ./variety { luck }

// The rockers are part of a circle round this point, and the horse rolls on that circle.
const pivot: Vec2 = vec2(0, 1.15)

// Its badge is pinned here.
const flank: Vec2 = vec2(-0.04, 0.55)

// All that the shader needs of a horse.
pub data Figure {
  at: Vec2,
  scale: Vec2,
  tilt: F32,
  paint: Rgb,
  coated: F32,
  saddled: F32,
  is_elaborate: Bool,
  pattern: F32,
}

pub fn figure(puppet: Puppet, time: F32) -> Figure {
  width = max(abs(puppet.facing), 0.1) * (if puppet.facing < 0 { -1 } else { 1 })
  Figure {
    at: puppet.place() + vec2(0, 0.08 - puppet.lift()),
    scale: vec2(width, -1) * max(smoothstep(0, 1, puppet.grown), 0.01),
    tilt: puppet.tilt(time),
    paint: palette.paint(puppet.horse.ordered),
    coated: puppet.coated,
    saddled: puppet.saddled,
    is_elaborate: puppet.horse.tack == :elaborate,
    pattern: F32(puppet.horse.serial % 97),
  }
}

// It rocks and turns with the horse, but is never mirrored.
pub fn badge(puppet: Puppet, time: F32) -> Badge {
  claim result.mark == marks.of(puppet.horse.ordered)

  Figure { at, scale, tilt, .. } = figure(puppet, time)
  tipped = (flank - pivot).rotate(direction(tilt)) + pivot - vec2(tilt * 0.5, 0)
  Badge(puppet.horse.ordered, at + tipped * scale, scale.map(abs) * 0.22, -tilt * sign(scale.x))
}

// Those that are lower on the screen are nearer, so they're drawn last.
pub fn Figure.nearness(self) -> Int { (@at.y * 100).to_int_clamped() }

pub fn Figure.covers(self, place: Vec2) -> Bool {
  (place - @at).length() < 2 and @color_at(place, 0.02).a > 0.5
}

pub fn draw(edit pass: RenderPass, figures: [Figure], pixel_size: F32) {
  pass.draw_quads(
    gpu.Buffer.of(figures.sorted_by(figure => figure.nearness())),
    :premultiplied,
    figure => Quad.rectangle(figure.at - vec2(0, 0.85), vec2(2.1, 1.9), 0),
    (pixel, figure) => figure.color_at(pixel.position_2d(), pixel_size),
  )
}

// The color of one pixel so far, as the horse's parts are laid over it from the back to the front.
type Pixel { color: Rgba = transparent, size: F32 }

fn Pixel.lay(edit self, distance: F32, color: Rgb) {
  @color = @color.mix(color.opaque(), smoothstep(@size, -@size, distance))
}

fn Pixel.lay_inked(edit self, distance: F32, color: Rgb) {
  @lay(distance - 0.026, ink)
  @lay(distance, color)
}

fn Figure.color_at(self, place: Vec2, pixel_size: F32) -> Rgba {
  upright = (place - @at) / @scale
  point = (upright - pivot + vec2(@tilt * 0.5, 0)).rotate(direction(-@tilt)) + pivot
  var pixel = Pixel { size: pixel_size * 0.7 }

  // The paint sweeps from the nose to the tail.
  sprayed = smoothstep(-0.15, 0.15, point.x - 0.9 + @coated * 1.7)
  coat = @wood(point).mix(@dappled(point), sprayed) * (0.72 + 0.33 * smoothstep(0.3, 0.85, point.y))
  hair_color = oak.mix(if @paint.r + @paint.g > 1.4 { walnut } else { cream }, sprayed)

  if @is_elaborate { @lay_plume(edit pixel, point) }
  pixel.lay_inked(far_legs(point), coat * 0.55)
  pixel.lay_inked(hair(point, @tilt), hair_color * (0.88 + 0.12 * sin(point.x * 50 + point.y * 45)))
  pixel.lay_inked(body(point), coat)
  pixel.lay_inked(rocker(point), oak.mix(@paint * 0.55, sprayed))
  pixel.lay((point - vec2(0.435, 1.09)).length() - 0.027, ink)
  if @coated < 0.5 { @lay_ticket(edit pixel, point) }
  if @saddled > 0 { @lay_tack(edit pixel, point) }
  pixel.color
}

// ## The wooden parts

fn body(point: Vec2) -> F32 {
  barrel = from_limb(point, vec2(-0.22, 0.65), 0.195, vec2(0.17, 0.65), 0.2)
  neck = from_limb(point, vec2(0.21, 0.72), 0.16, vec2(0.35, 1.06), 0.1)
  head = from_limb(point, vec2(0.39, 1.08), 0.115, vec2(0.59, 0.93), 0.075)
  ear = from_limb(point, vec2(0.35, 1.17), 0.045, vec2(0.34, 1.29), 0.01)
  legs =
    from_limb(vec2(abs(point.x + 0.01), point.y), vec2(0.25, 0.56), 0.09, vec2(0.47, 0.2), 0.045)
  min(blend(blend(barrel, legs), blend(neck, head)), ear)
}

fn far_legs(point: Vec2) -> F32 {
  from_limb(vec2(abs(point.x + 0.01), point.y), vec2(0.17, 0.55), 0.07, vec2(0.27, 0.14), 0.04)
}

// The mane and the tail, which swishes as the horse rocks.
fn hair(point: Vec2, tilt: F32) -> F32 {
  mane =
    from_limb(point, vec2(0.08, 0.86), 0.075, vec2(0.28, 1.14), 0.095) + sin(point.y * 55) * 0.012
  dock = from_limb(point, vec2(-0.38, 0.74), 0.04, vec2(-0.53, 0.73), 0.07)
  tail = from_limb(point, vec2(-0.54, 0.7), 0.08, vec2(-0.62 + tilt * 0.35, 0.4), 0.02)
  min(mane, blend(dock, tail))
}

fn rocker(point: Vec2) -> F32 {
  arc = max(abs((point - pivot).length() - 1.09) - 0.042, max(abs(point.x) - 0.62, point.y - 0.5))
  min(arc, (vec2(abs(point.x), point.y) - vec2(0.62, 0.26)).length() - 0.055)
}

fn Figure.wood(self, point: Vec2) -> Rgb {
  pine * (0.93 + 0.07 * sin(point.y * 60 + noise(point * 4 + @pattern) * 9))
}

// No two neighbors have the same spots. They're pale, except on a white horse.
fn Figure.dappled(self, point: Vec2) -> Rgb {
  grid = point.rotate(direction(0.6)) * 6.5 + @pattern * 1.37
  chance = luck(floor(grid.x), floor(grid.y))
  from_spot = (grid.map(fract) - 0.5 - (chance - 0.5) * 0.2).length() - 0.14 - chance * 0.2
  spot = if @paint.r + @paint.b > 1.7 { @paint * 0.4 } else { @paint.mix(cream, 0.6) }
  @paint.mix(spot, smoothstep(0.06, -0.06, from_spot) * smoothstep(1.02, 0.92, point.y))
}

// ## What it wears

// A bare horse has a ticket round its neck, in the color that was ordered, to frame its badge.
fn Figure.lay_ticket(self, edit pixel: Pixel, point: Vec2) {
  ribbon = from_limb(point, vec2(0.2, 0.94), 0.04, vec2(0.4, 0.84), 0.04)
  pixel.lay_inked(ribbon, @paint)
  pixel.lay_inked(from_oval(point - flank, vec2(0.37, 0.31)), @paint)
}

// The plume shows from the start which horses will be hard work for the saddlers.
fn Figure.lay_plume(self, edit pixel: Pixel, point: Vec2) {
  for k in 0..3 {
    feather = (point - vec2(0.4, 1.17)).rotate(direction(0.35 - F32(k) * 0.55 + @tilt))
    pixel.lay_inked(
      from_limb(feather, vec2(0, 0), 0.015, vec2(0, 0.33), 0.075),
      if k == 1 { cream } else { gold },
    )
  }
}

// The saddle drops on from above.
fn Figure.lay_tack(self, edit pixel: Pixel, place: Vec2) {
  point = place - vec2(-0.04, (1 - @saddled) * (1 - @saddled) * 0.6)
  strap = if @is_elaborate { gold } else { leather }
  if @is_elaborate {
    cloth = max(from_oval(point - vec2(0, 0.66), vec2(0.24, 0.42)), point.y - 0.85)
    pixel.lay_inked(cloth - abs(sin(point.x * 40)) * 0.025, gold)
    pixel.lay(cloth + 0.045, velvet)
  } else {
    pixel.lay(from_limb(point, vec2(0, 0.8), 0.03, vec2(0, 0.47), 0.03), walnut)
  }

  seat = from_oval(point - vec2(0, 0.81 + point.x * point.x * 3), vec2(0.165, 0.08))
  pixel.lay_inked(seat, strap)
  noseband = from_limb(place, vec2(0.57, 1.03), 0.018, vec2(0.49, 0.91), 0.018)
  rein = from_limb(place, vec2(0.5, 0.93), 0.014, vec2(0.12, 0.85), 0.014)
  pixel.lay(min(noseband, rein), strap * 0.8)
}

// Its shadow, and while it's bare a pool of its color, so that the lanes can be read at a glance.
pub fn underfoot(puppet: Puppet) -> List<Shape> {
  paint = palette.paint(puppet.horse.ordered)
  pool = shapes.box(puppet.place() - vec2(0, 0.04), 1.25, 0.62, paint, 0.25).flat()
  shadow = shapes.shadow(puppet.place() + vec2(0, 0.06), 1.2).faded(puppet.grown)
  if puppet.coated < 1 {
    [pool.faded(puppet.grown * (1 - puppet.coated) * 0.85), shadow]
  } else {
    [shadow]
  }
}

// An overdue horse has an exclamation mark over its nose.
pub fn protest(puppet: Puppet) -> List<Shape> {
  if not puppet.is_overdue { return [] }
  mark = [
    shapes.disc(vec2(0, 0), 0.32, alarm),
    shapes.taper(vec2(0, -0.07), 0.13, 0.07, 0.28, cream).flat(),
    shapes.disc(vec2(0, 0.16), 0.055, cream).flat(),
  ]
  shapes.placed(mark, puppet.place() + vec2(puppet.facing * 0.95, -1.3))
}
