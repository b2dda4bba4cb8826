// Where everything is. The line snakes across the floor from the top left, doubles back, and leaves
// along the garden path. A place on it is given by its distance along that route.
import math { pi }
import shading { Vec2, cos, sin, smoothstep, vec2 }
import ../rules/bank { LaneId, Shop }
import ../rules/lane { max_stalls }

pub const size: Vec2 = vec2(38, 22.2)
pub const wall_bottom: F32 = 4
pub const floor_bottom: F32 = 18.8

// The painter washes the gun in the tub, and the paint lands in an oval inside the bend.
pub const tub: Vec2 = vec2(29.4, 6.3)
pub const splash_center: Vec2 = vec2(29.8, 10.7)
pub const splash_reach: Vec2 = vec2(4.8, 2)

pub const tea_table: Vec2 = vec2(7.1, 12.6)
pub const timber_pile: Vec2 = vec2(2.3, 12.2)

// The distance from one horse to the next, which is also the length of a stall.
pub const spacing: F32 = 1.45
pub const lane_pitch: F32 = 1.25

const top_row: F32 = 8
const middle_row: F32 = 15
const garden_row: F32 = 21.2
const right_bend_x: F32 = 32.5
const left_bend_x: F32 = 5.5
const right_radius: F32 = (middle_row - top_row) / 2
const left_radius: F32 = (garden_row - middle_row) / 2

// These are distances along the route.
const middle_start: F32 = right_bend_x + F32(pi) * right_radius
const left_bend: F32 = middle_start + right_bend_x - left_bend_x
pub const garden_start: F32 = left_bend + F32(pi) * left_radius

// The parade ends at a wagon, whose door is a little beyond where its leader stands.
pub const wagon_door: F32 = garden_start + 44.1
pub const wagon_length: F32 = 4.6

// Whether the whole of a horse that has come this far is inside, down to its tail.
pub fn is_in_wagon(along: F32) -> Bool { along >= wagon_door + 1.2 }

// The track fans out from a bank's gate to its lanes, and in again to its shop.
pub const fan_length: F32 = 3

pub fn gate(shop: Shop) -> F32 {
  if shop == :painter { 7.1 } else { middle_start + 1.6 }
}

pub fn lane_back(shop: Shop) -> F32 { gate(shop) + fan_length }

pub fn lane_front(shop: Shop) -> F32 { lane_back(shop) + spacing * F32(max_stalls) }

pub fn bench(shop: Shop) -> F32 { lane_front(shop) + fan_length + 1.5 }

// The middle of a stall, where 0 is the one at the front.
pub fn stall(shop: Shop, position: Int) -> F32 {
  lane_front(shop) - spacing * (F32(position) + 0.5)
}

// Where a horse waits for a bank's gate, with this many ahead of it.
pub fn before_gate(shop: Shop, position: Int) -> F32 { gate(shop) - 0.85 - spacing * F32(position) }

// The point at this distance, for a horse that takes this lane through whichever bank is there.
pub fn place(along: F32, lane: LaneId = 2) -> Vec2 {
  spread = fanning(:painter, along) + fanning(:saddlers, along)
  center_line(along) + vec2(0, F32(lane - 2) * lane_pitch * spread)
}

fn fanning(shop: Shop, along: F32) -> F32 {
  smoothstep(gate(shop), lane_back(shop), along)
    - smoothstep(lane_front(shop), lane_front(shop) + fan_length, along)
}

fn center_line(along: F32) -> Vec2 {
  if along < right_bend_x { return vec2(along, top_row) }
  if along < middle_start {
    turn = (along - right_bend_x) / right_radius
    return vec2(right_bend_x, top_row) + vec2(sin(turn), 1 - cos(turn)) * right_radius
  }

  if along < left_bend {
    return vec2(right_bend_x - (along - middle_start), middle_row)
  }

  if along < garden_start {
    turn = (along - left_bend) / left_radius
    return vec2(left_bend_x, middle_row) + vec2(-sin(turn), 1 - cos(turn)) * left_radius
  }

  vec2(left_bend_x + along - garden_start, garden_row)
}

// This is 1 where the route runs to the right, and -1 where it runs to the left.
pub fn heading(along: F32) -> F32 {
  if center_line(along + 0.1).x >= center_line(along).x { 1 } else { -1 }
}
