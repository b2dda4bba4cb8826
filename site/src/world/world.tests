import random
import ../rules/helpers { planned }
import ./layout

// Rebuilds and hurries the banks at random, and looks at the world at each frame.
fn watch(seed: Int, check: fn(World), frames_a_second: Int = 20) {
  var world = World(seed), dice = random.new(seed)
  for frame in 0..1500 {
    if frame % 30 == 0 {
      (shop, lane) = (Shop.all[dice.below(2)], dice.below(5))
      _ = world.workshop.resize(shop, lane, dice.below(9))
      world.workshop.hurry(shop, dice.below(5))
    }

    world.step(1 / F32(frames_a_second))
    check(world)
  }
}

test "each horse on the line has one puppet, and any others are bound for the wagon" {
  watch(1, world => {
    (line, puppets) = (world.workshop.line, world.troop.puppets)
    shipped = puppets.count(puppet => layout.is_in_wagon(puppet.goal))
    expect puppets.size - shipped == line.received - line.shipped and shipped <= 3
    expect Set.of(puppets.map(puppet => puppet.horse.serial)).size == puppets.size
    expect puppets.count(it => layout.bench(:saddlers) < it.goal < layout.wagon_door) == 40
  })
}

test "no horse is seen to pass through another" {
  watch(each(1, 2), world => {
    places = world.troop.puppets
      .filter(puppet => puppet.grown > 0.9 and not layout.is_in_wagon(puppet.along))
      .map(puppet => puppet.place())
    for k, place in places {
      expect places[..k].all(other => (other - place).length() > 0.7)
    }
  })
}

test "a horse is at the bench while it's sprayed or saddled" {
  watch(3, world => {
    for puppet in world.troop.puppets {
      if 0 < puppet.coated < 1 { expect (puppet.along - layout.bench(:painter)).abs() < 0.3 }
      if 0 < puppet.saddled < 1 { expect (puppet.along - layout.bench(:saddlers)).abs() < 0.3 }
    }
  })
}

test "a beat never waits long for the horses, on a slow screen or a fast one" {
  watch(4, world => { expect world.since_beat < 1.5 }, frames_a_second: each(10, 60, 144))
}

test "the floor is splashed at every change of color, and only then" {
  var world = World(1)
  for _ in 0..600 {
    painter = copy world.workshop.line.painter
    world.step(0.1)
    just_flung = world.spills.splashes.filter(splash => splash.radius >= 0.6 and splash.age < -0.19)
    has_changed = world.workshop.line.painter.gun != painter.gun
    expect just_flung.map(splash => splash.color) == (if has_changed { [painter.gun] } else { [] })
  }
}

test "the banks' signs and the bunting follow what the workshop did" {
  var world = World(1), twin = copy world.workshop, reasons = Set<(Shop, Reason)>()
  for frame in 0..2500 {
    if frame % 100 == 0 {
      for shop in Shop.all {
        world.workshop.hurry(shop, 2)
        twin.hurry(shop, 2)
      }
    }

    var flags = copy world.bunting.flags
    world.step(0.1)
    events = if world.workshop.line == twin.line { [] } else { twin.beat().events }
    for event in events {
      if event is :painted(horse) { flags.insert(0, horse.ordered) }
      if event is :released(shop, _, reason, horse) {
        expect world.choices.get(shop) == (reason, horse)
        reasons.add((shop, reason))
      }
    }

    expect world.bunting.flags == flags[..min(flags.size, 90)]
  }

  expect reasons.size == 6
}

test "a nudge makes the front horse of that lane the next to go" (shop: Shop) {
  var world = World(1)
  lane = world.workshop.line.bank(shop).lanes.last_where(lane => lane.horses.size > 1)
    else panic("no lane")
  (front, second) = (lane.horses[0].serial, lane.horses[1].serial)
  at_bench = world.workshop.line.at_bench(shop)?.serial
  world.nudge(second)
  expect world.troop.puppets.filter(it => it.is_overdue).map(it => it.horse.serial) == [front]
  while world.workshop.line.at_bench(shop)?.serial == at_bench { world.step(0.1) }
  expect world.workshop.line.at_bench(shop)?.serial == front
}

// The washes, the teas, each shop's rosettes and the timber, after five minutes of meddling.
fn score_after_play(seed: Int) -> List<Int> {
  var world = World(1), dice = random.new(seed)
  for frame in 0..3000 {
    if frame % 200 == 0 {
      _ = world.workshop.resize(Shop.all[dice.below(2)], dice.below(5), dice.below(9))
      world.nudge(world.workshop.line.received - 1 - dice.below(40))
    }

    world.step(0.1)
  }

  (line, ledger) = (world.workshop.line, world.workshop.ledger)
  rosettes = Shop.all.map(shop => ledger.rosettes(shop))
  [line.painter.washes, line.saddlers.teas, rosettes[0], rosettes[1], world.workshop.timber]
}

// A beat waits for the puppets, so a change to how they move could change the score.
test "the same play always gives the same score" {
  expect [score_after_play(1), score_after_play(2)] == [[51, 4, 4, 4, 55], [64, 2, 1, 4, 48]]
}

test "a commission ends with 40 horses standing in the parade, and only a win is cheered" {
  (plan, is_win) = each(("00100/00100", false), ("44400/11000", false), ("33200/33000", true))
  var world = World.of(planned(:fair, plan))
  world.workshop.start()
  while world.workshop.outcome() is none {
    expect world.since_win is none and world.step(0.1).is_empty()
  }

  for _ in 0..100 { world.step(0.1) }
  expect (world.since_win is not none) == is_win and world.cheers.is_empty()
  expect world.troop.puppets.size == 40
  expect world.troop.puppets.all(it => layout.bench(:saddlers) < it.along < layout.wagon_door)
}
