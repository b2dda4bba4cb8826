import shading { abs, sign }
import test_tabs { BrowserTab, css, wait }
import ../rules/herd { Breed }
import ../viewing { color_at, look, open_workshop, play_until, spot_on }
import ../world/layout
import ../world/troop { Puppet }
import ../world/world { World }
import ./daylight
import ./horses
import ./wall

// A grid of points across a mark.
const probes: List<Vec2> = List.filled_by(7 * 7, k => vec2(F32(k % 7) - 3, F32(k / 7) - 3) * 0.27)

// The outlines that the help's key draws, in the order of the colors.
fn read_key(tab: BrowserTab) -> List<List<Vec2>> {
  tab.click("Help")
  key = List.filled_by(6, k => {
    points =
      tab.attribute(css(".key li:nth-child({k + 1}) polygon"), "points") else panic("no mark")
    points.words().list().map(pair => {
      numbers = pair.split(',').list().filter_map(number => number.to_float())
      vec2(F32(numbers[0]), F32(numbers[1]))
    })
  })

  tab.click("Close")
  key
}

fn gray_at(tab: BrowserTab, at: Vec2) -> Int {
  seen = color_at(tab, at)
  (30 * seen.r + 59 * seen.g + 11 * seen.b) / 100
}

// Reads a mark from a gray copy of the picture: it's the one in the key whose inside is darkest
// against its surroundings. Nothing pale, such as a plume, may lie over it.
fn read_mark(tab: BrowserTab, key: [List<Vec2>], place_of: fn(Vec2) -> Vec2) -> Color {
  seen = probes.map(probe => (probe, gray_at(tab, place_of(probe))))
  best = Color.all.max_by(color => {
    inside = seen.filter(it => marks.is_inside(key[Int(color)], it.0))
    outside = seen.filter(it => not marks.is_inside(key[Int(color)], it.0))
    outside.sum(it => it.1) / outside.size - inside.sum(it => it.1) / inside.size
  }) else panic("there are six")

  for (probe, gray) in seen {
    around = [vec2(0.25, 0), vec2(-0.25, 0), vec2(0, 0.25), vec2(0, -0.25)]
    if around.all(step => marks.is_inside(key[Int(best)], probe + step)) { expect gray < 90 }
  }

  best
}

fn mark_on(tab: BrowserTab, key: [List<Vec2>], puppet: Puppet, time: F32) -> Color {
  figure = horses.figure(puppet, time)
  read_mark(
    tab,
    key,
    probe => spot_on(figure, -0.04 + probe.x * 0.22 * sign(figure.scale.x), 0.55 - probe.y * 0.22),
  )
}

fn in_stalls(world: World) -> List<Puppet> {
  world.troop.puppets.filter(it => {
    layout.lane_back(:painter) < it.goal < layout.lane_front(:painter) and it.goal - it.along < 0.1
  })
}

// Gallops on to a time of day, and orders this breed every time.
fn carve_until(tab: BrowserTab, edit twin: World, breed: Breed, time: F32) {
  while twin.time() < time {
    tab.type("Next herd", breed.title)
    twin.workshop.order_next(breed)
    tab.click("Gallop")
    wait(2500ms)
    tab.click("Pause")
    for _ in 0..25 * 6 { twin.step(0.1) }
  }
}

test "in gray, at noon and at midnight, the key tells the color of each horse in the painter's bank"
    with test_tabs {
  set_time_limit(8m)
  tab = open_workshop(1280, 760)
  key = read_key(tab)
  var twin = World(1), seen = Set<Color>()
  carve_until(tab, edit twin, :rainbow, each(44, 194))
  while seen.size < 6 {
    play_until(tab, edit twin, world => in_stalls(world).any(it => not seen.has(it.horse.ordered)))
    look(tab)
    for puppet in in_stalls(twin) {
      expect mark_on(tab, key, puppet, twin.time()) == puppet.horse.ordered
      seen.add(puppet.horse.ordered)
    }
  }

  expect daylight.Daylight.at(twin.time()).night == (if twin.time() < 100 { 0 } else { 1 })
}

// The horses that have a plume standing in the stall in front of them.
fn behind_plumes(world: World) -> List<Puppet> {
  plumed = in_stalls(world).filter(it => it.horse.tack == :elaborate)
  plumed.filter(it => plumed.any(other => other.goal == it.goal and other.lane == it.lane + 1))
}

test "a lane of plumes hides no mark in the lane behind" with test_tabs {
  set_time_limit(8m)
  tab = open_workshop(1280, 760)
  key = read_key(tab)
  var twin = World(1)
  play_until(tab, edit twin, world => behind_plumes(world).size >= 4)
  look(tab)
  for puppet in behind_plumes(twin) {
    expect mark_on(tab, key, puppet, twin.time()) == puppet.horse.ordered
  }
}

fn puppet_of(world: World, serial: Int) -> Puppet {
  world.troop.puppets.first_where(it => it.horse.serial == serial) else panic("it has gone")
}

fn newest_cherry(world: World) -> Puppet? {
  world.troop.puppets.first_where(it => {
    it.along < 3 and it.grown == 1 and it.horse.ordered == :cherry and it.horse.tack == :elaborate
  })
}

test "a horse shows the same mark at the carver's, on the drying track and in the parade"
    with test_tabs {
  set_time_limit(8m)
  tab = open_workshop(1280, 760)
  key = read_key(tab)
  var twin = World(1)
  play_until(tab, edit twin, world => newest_cherry(world) is not none)
  serial = newest_cherry(twin)?.horse.serial else panic("it was just found")
  for along in [0, layout.bench(:painter) + 3, layout.bench(:saddlers) + 2] {
    play_until(tab, edit twin, world => {
      puppet = puppet_of(world, serial)
      puppet.along > along and abs(puppet.facing) > 0.99
    })

    look(tab)
    expect mark_on(tab, key, puppet_of(twin, serial), twin.time()) == :cherry
  }

  expect puppet_of(twin, serial).saddled == 1
}

test "each pot on the painter's shelf bears its color's mark" with test_tabs {
  set_time_limit(8m)
  tab = open_workshop(1280, 760)
  key = read_key(tab)
  look(tab)
  expect Color.all.map(
    color => read_mark(tab, key, probe => wall.pot(color) + vec2(0, 0.07) + probe * 0.2)
  ) == Color.all
}

test "a badge is cut to its mark's outline" (mark: Mark, x: i8, y: i8) {
  point = vec2(F32(x), F32(y)) / 101 + vec2(0.0013, 0.0031)
  expect (from_mark(point, mark) < 0) == marks.is_inside(mark.outline(), point)
}
