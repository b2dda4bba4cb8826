// Which part of the world the canvas shows.
import shading { Camera2d, Vec2, vec2 }
import extra/gestures { Motion }
import ./world/layout

// The most of the page's pixels that one of the world's units can be zoomed to.
const closest_scale: F32 = 150

// Both banks fit in this many of the world's units, about the middle of the workshop.
const banks_width: F32 = 20

// `window` is the canvas's size in the page's pixels. A `zoom` of 1 shows the whole workshop, and
// there's none until the player has chosen one.
pub type Camera {
  pub readonly window: Vec2 = vec2(960, 540),
  center: Vec2 = vec2(22, 11),
  zoom: F32? = none,
}

pub fn Camera.new() -> Camera { Camera {} }

pub fn Camera.resize(edit self, window: Vec2) { @window = window.max(vec2(1, 1)) }

// Whether the player has panned or zoomed since the page opened.
pub fn Camera.has_moved(self) -> Bool { @zoom is not none }

fn Camera.fitting_scale(self) -> F32 { min(@window.x / layout.size.x, @window.y / layout.size.y) }

// The page's pixels to one of the world's units. The whole workshop would be too small to make out
// on an upright phone, so that starts with the full height and part of the width.
pub fn Camera.scale(self) -> F32 {
  if @zoom is some(zoom) { return zoom * @fitting_scale() }
  if @window.x < 600 { @window.y / layout.size.y } else { @fitting_scale() }
}

// A view of the same window that has both banks in it, wherever the player was looking.
pub fn Camera.on_banks(self) -> Camera {
  scale = min(@window.x / banks_width, @window.y / layout.size.y)
  Camera { window: @window, center: layout.size / 2, zoom: scale / @fitting_scale() }
}

pub fn Camera.shown(self) -> Camera2d {
  size = @window / @scale()

  // The view stays inside the workshop, or is centered on it in a direction where it all fits.
  leeway = ((layout.size - size) / 2).max(vec2(0, 0))
  center = @center.max(layout.size / 2 - leeway).min(layout.size / 2 + leeway)
  Camera2d { top_left: center - size / 2, size }
}

pub fn Camera.to_world(self, point: Vec2) -> Vec2 { @shown().top_left + point / @scale() }

pub fn Camera.to_window(self, point: Vec2) -> Vec2 { (point - @shown().top_left) * @scale() }

// Pans and zooms, so that what was under the gesture stays under it.
pub fn Camera.follow(edit self, motion: Motion) {
  end = vec2(F32(motion.x), F32(motion.y))
  anchor = @to_world(end - vec2(F32(motion.dx), F32(motion.dy)))
  @zoom = max(min(@scale() * F32(motion.scale), closest_scale) / @fitting_scale(), 1)
  @center = anchor + (@window / 2 - end) / @scale()
}
