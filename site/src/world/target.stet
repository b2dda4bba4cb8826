// What's under the pointer.
import shading { Vec2, abs, round, vec2 }
import ../art/horses { badge, figure }
import ../art/wagon
import ../rules/bank { LaneId, Shop, lane_count }
import ../rules/lane { Stalls, max_stalls }
import ./layout
import ./world { World }

// A plot is a stall that hasn't been built, and `stalls` is how long its lane would be if it were.
// The knob at the back of a lane is for dragging it longer or shorter.
pub type Target =
  | nothing
  | knob(shop: Shop, lane: LaneId)
  | plot(shop: Shop, lane: LaneId, stalls: Stalls)
  | horse(serial: Int)

pub fn knob_place(shop: Shop, lane: LaneId, stalls: Stalls) -> Vec2 {
  layout.place(layout.lane_front(shop) - F32(stalls) * layout.spacing - 0.15, lane) + vec2(0, 0.22)
}

// The length of lane whose back end is nearest to this point.
pub fn length_at(shop: Shop, point: Vec2) -> Stalls {
  round(stalls_from_front(shop, point)).to_int_clamped(0, max_stalls)
}

fn stalls_from_front(shop: Shop, point: Vec2) -> F32 {
  front = layout.lane_front(shop)
  (layout.place(front).x - point.x) * layout.heading(front) / layout.spacing
}

pub fn find(world: World, point: Vec2) -> Target {
  knob_at(world, point) else horse_at(world, point) else plot_at(world, point) else :nothing
}

fn knob_at(world: World, point: Vec2) -> Target? {
  for shop in Shop.all {
    for lane, built in world.workshop.line.bank(shop).lanes {
      is_near = (knob_place(shop, lane, built.stalls) - point).length() < 0.42
      if built.stalls > 0 and is_near { return :knob(shop, lane) }
    }
  }

  none
}

// A horse that's dashing past doesn't count, or it would get in the way of building.
fn horse_at(world: World, point: Vec2) -> Target? {
  if wagon.side().any(shape => shape.hides(point)) { return none }

  standing = world.troop.puppets.filter(puppet => puppet.goal - puppet.along < layout.spacing)
  badged = standing.last_where(puppet => badge(puppet, world.time()).covers(point))
  if badged is some(puppet) { return :horse(puppet.horse.serial) }

  seen = standing
    .filter(puppet => figure(puppet, world.time()).covers(point))
    .sorted_by(puppet => figure(puppet, world.time()).nearness())
  if seen.last() is some(puppet) { return :horse(puppet.horse.serial) }

  // A near miss counts too, such as one between its legs.
  nearest = try standing.min_by(puppet => (puppet.middle() - point).length())
  if (nearest.middle() - point).length() < 0.62 { :horse(nearest.horse.serial) } else { none }
}

fn plot_at(world: World, point: Vec2) -> Target? {
  for shop in Shop.all {
    reach = stalls_from_front(shop, point)
    if not 0 < reach < F32(max_stalls) { continue }
    stalls = reach.ceil().to_int_clamped(1, max_stalls)
    for lane in 0..lane_count {
      is_in_row =
        abs(layout.place(layout.lane_front(shop), lane).y - point.y) < layout.lane_pitch / 2
      if is_in_row and stalls > world.workshop.line.bank(shop).lanes[lane].stalls {
        return :plot(shop, lane, stalls)
      }
    }
  }

  none
}
