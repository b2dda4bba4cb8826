// Each color has a mark, so that it can be told by shape as well as by hue.
import math { pi, tau }
import shading { Vec2, direction, vec2 }
import ../rules/horse { Color }

pub type Mark = heart | star | tree | moon | ball | cross

pub table of(color: Color) -> Mark {
  :cherry     => :heart
  :buttercup  => :star
  :fern       => :tree
  :cornflower => :moon
  :plum       => :ball
  :snow       => :cross
}

// No two colors share a mark.
claim every first: Color {
  every second: Color { first == second or of(first) != of(second) }
}

// The corners of a mark, which reach about 1 from its middle. Both the picture and the key in the
// help are cut from these.
pub fn Mark.outline(self) -> List<Vec2> {
  match self {
    :heart => mirrored([
      vec2(0, -0.32), vec2(0.18, -0.72), vec2(0.48, -0.86), vec2(0.78, -0.76), vec2(0.97, -0.46),
      vec2(0.94, -0.1), vec2(0.72, 0.24), vec2(0, 0.96),
    ])
    :star => List.filled_by(10, k => {
      direction(F32(k) * F32(tau) / 10 - F32(pi) / 2) * (if k % 2 == 0 { 1.1 } else { 0.46 })
        + vec2(0, 0.08)
    })
    :tree =>
      mirrored([vec2(0, -1.05), vec2(0.92, 0.62), vec2(0.17, 0.62), vec2(0.17, 1), vec2(0, 1)])
    :moon => arc(vec2(0.15, 0), 0.98, 1, 11) + arc(vec2(0.68, 0), 0.8, 2.1, 5).reversed()
    :ball => List.filled_by(16, k => direction(F32(k) * F32(tau) / 16) * 0.8)
    :cross => mirrored([
      vec2(0, -0.34), vec2(0.6, -0.94), vec2(0.94, -0.6), vec2(0.34, 0), vec2(0.94, 0.6),
      vec2(0.6, 0.94), vec2(0, 0.34),
    ])
  }
}

// Completes an outline from its right half, which begins and ends on the middle line.
fn mirrored(half: [Vec2]) -> List<Vec2> {
  half + half[1..half.size - 1].reversed().map(corner => corner * vec2(-1, 1))
}

// Most of a circle. It's open to the right, by the angle `gap` above and below.
fn arc(center: Vec2, radius: F32, gap: F32, corners: Int) -> List<Vec2> {
  List.filled_by(
    corners,
    k => center + direction(gap + (F32(tau) - 2 * gap) * F32(k) / F32(corners - 1)) * radius,
  )
}
