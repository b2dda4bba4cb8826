// What the page knows: the world, how fast it's going, and which part of it is in view.
import shading { Vec2 }
import ./camera { Camera }
import ./world/world { World }

pub table Speed | label: Str | steps: Int {
  paused        | "Pause"    | 0
  walk          | "Walk"     | 1
  trot          | "Trot"     | 2
  gallop        | "Gallop"   | 6
}

pub var scene = World(1)
pub var lens = Camera()

// Someone who has asked for less motion starts with a still picture.
pub var speed: Speed = if Window.matches_media("(prefers-reduced-motion: reduce)") {
  :paused
} else {
  :walk
}

pub fn set_speed(chosen: Speed) { @speed = chosen }

pub fn advance(seconds: F32) {
  for _ in 0..@speed.steps { @scene.step(seconds) }
}

pub fn resize(window: Vec2) { @lens.resize(window) }
