// Which part of the world the canvas shows.
import shading { Camera2d, Vec2, vec2 }
import ./world/layout

// `window` is the canvas's size in the page's pixels.
pub type Camera { window: Vec2 = vec2(960, 540), center: Vec2 = layout.size / 2 }

pub fn Camera.new() -> Camera { Camera {} }

pub fn Camera.resize(edit self, window: Vec2) { @window = window.max(vec2(1, 1)) }

// The page's pixels to one of the world's units.
pub fn Camera.scale(self) -> F32 { min(@window.x / layout.size.x, @window.y / layout.size.y) }

pub fn Camera.shown(self) -> Camera2d {
  size = @window / @scale()
  Camera2d { top_left: @center - size / 2, size }
}

pub fn Camera.to_world(self, point: Vec2) -> Vec2 { (point - @window / 2) / @scale() + @center }

pub fn Camera.to_window(self, point: Vec2) -> Vec2 { (point - @center) * @scale() + @window / 2 }
