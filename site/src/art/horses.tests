import ../rules/bank { Shop }
import ../rules/lane { max_stalls }
import ../world/layout
import ../world/target
import ../world/world { World }
import ./wagon

// The horse that's in front at this place in the picture, as the shader paints it.
fn seen_at(world: World, place: Vec2) -> Puppet? {
  if wagon.side().any(shape => shape.hides(place)) { return none }
  near = world.troop.puppets.filter(puppet => (puppet.middle() - place).length() < 2)
  if near.last_where(puppet => badge(puppet, world.time()).covers(place)) is some(puppet) {
    return puppet
  }

  near
    .sorted_by(puppet => (figure(puppet, world.time()).at.y * 100).to_int_clamped())
    .last_where(puppet => figure(puppet, world.time()).color_at(place, 0.02).a > 0.5)
}

fn is_standing(puppet: Puppet) -> Bool { puppet.goal - puppet.along < 1 }

// Some of its horses are overdue, since those rock the furthest.
fn world_after(frames: Int) -> World {
  var world = World(1)
  for shop in Shop.all { world.workshop.hurry(shop, 2) }
  for _ in 0..frames { world.step(0.1) }
  world
}

test "wherever a standing horse is seen, the pointer finds that horse, or a knob that's over it" {
  set_time_limit(2m)
  world = world_after(each(0, 3, 7, 50, 123))
  var found = 0
  for puppet in world.troop.puppets.filter(is_standing) {
    for k in 0..12 * 12 {
      place = puppet.place() + vec2(F32(k % 12) * 0.15 - 0.83, F32(k / 12) * -0.15)
      if seen_at(world, place)?.horse != puppet.horse { continue }
      pointed = target.find(world, place)
      expect pointed == :horse(puppet.horse.serial) or pointed is :knob(_, _)
      found += 1
    }
  }

  expect found > 1000
}

test "wherever a chalk + is seen, the pointer finds its stall" (shop: Shop) {
  set_time_limit(2m)
  world = world_after(each(0, 3, 7, 50, 123))
  for lane, built in world.workshop.line.bank(shop).lanes {
    for position in built.stalls..max_stalls {
      place = layout.place(layout.stall(shop, position), lane)
      if seen_at(world, place) is not none { continue }
      expect target.find(world, place) == :plot(shop, lane, position + 1)
    }
  }
}
