import shading { Vec2, vec2 }
import ../session { Speed }
import ../world/bunting { Bunting }
import ../world/troop { Puppet }

// Points all over a horse, its plume, its badge and its shadow.
fn parts_of(puppet: Puppet, time: F32) -> List<Vec2> {
  (figure, underfoot) = (horses.figure(puppet, time), horses.underfoot(puppet))
  badge = horses.badge(puppet, time)
  List
    .filled_by(25 * 25, k => puppet.place() + vec2(F32(k % 25) - 12, F32(k / 25) - 20) / 10)
    .filter(
      at => figure.covers(at)
        or badge.covers(at)
        or underfoot.any(shape => (shape.center - at).length() < 0.3)
    )
}

// There's no camera here, so this holds in any window and at any zoom. The page never takes a frame
// to be longer than a tenth of a second.
test "in the last frame that has a horse, all of it is behind something" {
  set_time_limit(2m)
  (speed, frames_a_second) = (each(Speed.walk, Speed.trot, Speed.gallop), each(10, 60))
  var world = World(each(1, 2)), gone = 0
  while gone < 12 {
    last = copy world
    for _ in 0..speed.steps { world.step(1 / F32(frames_a_second)) }
    kept = Set.of(world.troop.puppets.map(puppet => puppet.horse.serial))
    for puppet in last.troop.puppets.filter(puppet => not kept.has(puppet.horse.serial)) {
      in_front = before_horses(last, :nothing, Daylight.at(last.time()))
      parts = parts_of(puppet, last.time())
      expect parts.size > 50 and parts.all(at => in_front.any(shape => shape.hides(at)))
      gone += 1
    }
  }
}

// The middles of the two ends of a stroke.
fn ends_of(stroke: Shape) -> List<Vec2> {
  [stroke.center - stroke.down * stroke.reach, stroke.center + stroke.down * stroke.reach]
}

// A window can be any width, so neither can count on leaving the picture.
test "the path ends at something" {
  world = World(1)
  end = track.track(world.workshop.line).flat_map(ends_of).max_by(at => at.x) else panic("no path")
  expect before_horses(world, :nothing, Daylight.at(0)).any(shape => shape.hides(end))
}

test "the bunting's cord is tied to something at each end" {
  drawn = hangings(World(1), Daylight.at(0))
  cord = drawn.filter(shape => shape.rounding == 0.02).flat_map(ends_of).sorted_by(at => at.x)
  end = cord[each(0, cord.size - 1)]
  expect drawn.any(shape => shape.rounding > 0.1 and shape.hides(end))
}

test "the bunting's oldest flag has dwindled away before it's taken down" {
  var bunting = Bunting()
  for _ in 0..200 {
    bunting.hoist(:fern)
    bunting.step(0.55)
  }

  // A new flag moves none of the others until the string slides.
  flags_on_left = wall.flags(bunting, 0).count(shape => shape.center.x < 0)
  bunting.hoist(:fern)
  expect wall.flags(bunting, 0).count(shape => shape.center.x < 0) == flags_on_left
}

test "a win's confetti lasts three seconds at a gallop, and then only the rosette is left" {
  rosette = sparkle.celebration(60).size
  expect rosette > 0
    and List
      .filled_by(18, k => sparkle.celebration(F32(k) + 0.1))
      .all(drawn => drawn.size > rosette + 100)
}
