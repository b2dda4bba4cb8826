// The backdrop: a papered wall, a plank floor and the garden. Each goes on as far as the window
// does.
import shading { Rgb, Vec2, abs, floor, fract, noise, sin, smoothstep, srgb, step, vec2 }
import ../world/layout { floor_bottom, wall_bottom }
import ./palette { cream, walnut }
import ./variety { luck }

const paper: Rgb = srgb(0x27585c)
const dark_plank: Rgb = srgb(0x6e5244)
const light_plank: Rgb = srgb(0x80624f)
const stone: Rgb = srgb(0xa39a8f)
const dark_grass: Rgb = srgb(0x3c6b3f)
const light_grass: Rgb = srgb(0x5c8c47)

pub fn backdrop(point: Vec2) -> Rgb {
  if point.y < wall_bottom {
    wall(point)
  } else if point.y < floor_bottom {
    planks(point)
  } else if point.y < floor_bottom + 0.55 {
    kerb(point)
  } else {
    lawn(point)
  }
}

// This is 1 on each whole number, and falls to 0 within `width` of it.
fn seam(x: F32, width: F32) -> F32 { smoothstep(width, 0, abs(fract(x + 0.5) - 0.5)) }

fn wall(point: Vec2) -> Rgb {
  height = wall_bottom - point.y
  if height < 0.75 {
    return walnut
      * (1.25 + 0.7 * step(0.63, height) - 0.5 * seam(point.x / 0.6, 0.06) * step(height, 0.63))
  }

  stripe = smoothstep(-0.1, 0.1, sin(point.x * 6.283))
  sprig = abs(fract(point.x) - 0.25) + abs(fract(point.y) - 0.5) * 0.7
  (paper * (0.92 + 0.14 * stripe)).mix(cream, 0.1 * smoothstep(0.08, 0.06, sprig))
}

fn planks(point: Vec2) -> Rgb {
  across = (point.y - wall_bottom) / 0.74
  along = point.x / 5.5 + luck(0, floor(across))
  tone = luck(floor(along), floor(across))
  grain = noise(vec2(point.x * 0.7 + tone * 40, point.y * 13)) * 0.14
  gaps = max(seam(across, 0.05), seam(along, 0.006))
  wall_shadow = smoothstep(0.9, 0, point.y - wall_bottom) * 0.35
  dark_plank.mix(light_plank, tone) * ((0.93 + grain) * (1 - 0.4 * gaps) * (1 - wall_shadow))
}

fn kerb(point: Vec2) -> Rgb {
  depth = point.y - floor_bottom
  face = 1 - 0.45 * smoothstep(0.26, 0.3, depth) - 0.5 * smoothstep(0.05, 0.02, depth)
  stone
    * ((0.8 + 0.3 * luck(floor(point.x / 1.3), 7)) * face * (1 - 0.5 * seam(point.x / 1.3, 0.03)))
}

fn lawn(point: Vec2) -> Rgb {
  blades = noise(point * vec2(14, 4)) * 0.35
  shade = 1 - 0.4 * smoothstep(1.1, 0.55, point.y - floor_bottom)
  grass = dark_grass.mix(light_grass, noise(point * 0.5) * 0.7 + blades) * shade

  cell = (point / 0.7).map(floor)
  daisy = (cell + vec2(luck(cell.x, cell.y), luck(cell.y, cell.x)) * 0.6 + 0.2) * 0.7
  has_daisy = step(0.8, luck(cell.x + 50, cell.y))
  grass.mix(cream, has_daisy * smoothstep(0.07, 0.04, (point - daisy).length()))
}
