test "each part of a bank is found where it's drawn" {
  world = World(1)
  expect find(world, vec2(10.5, 5.5)) == :plot(:painter, 0, 8)
  expect find(world, vec2(21, 10.7)) == :plot(:painter, 4, 1)
  expect find(world, vec2(18.5, 17.5)) == :plot(:saddlers, 4, 2)
  expect find(world, vec2(15.75, 8.2)) == :knob(:painter, 2)
  expect find(world, vec2(20.8, 14)) == :knob(:saddlers, 1)
  expect find(world, vec2(9.5, 5.5)) == :nothing
  expect find(world, vec2(21.85, 5.7)) == :nothing  // A lane that isn't built has no knob.
}

test "a horse is found by its body, unless it's inside the wagon" {
  var world = World(1)
  while not world.troop.puppets.any(puppet => layout.is_in_wagon(puppet.along)) { world.step(0.1) }
  for puppet in world.troop.puppets.filter(puppet => puppet.place().y > 21) {
    if puppet.along < layout.wagon_door {
      expect find(world, puppet.place() - vec2(0, 0.6)) == :horse(puppet.horse.serial)
    } else {
      expect find(world, puppet.place() - vec2(0, 0.6)) == :nothing
    }
  }
}

test "a horse is found by its head, even in front of a chalk mark" {
  world = World(1)
  horse = world.workshop.line.painter_bank.lanes[1].horses[0]
  expect find(world, vec2(21.42, 5.78)) == :horse(horse.serial)
}

expect [0.0, 15.5, 21.3, 30.0].map(x => length_at(:painter, vec2(F32(x), 0))) == [8, 4, 0, 0]
expect [0.0, 19.0, 40.0].map(x => length_at(:saddlers, vec2(F32(x), 0))) == [0, 2, 8]
