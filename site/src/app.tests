import shading { Vec2, direction }
import test_tabs { BrowserTab, css, open_tab, wait }
import ./art/horses
import ./rules/horse { Color }
import ./viewing {
  color_at, gallop_through, look, open_workshop, play, play_until, point, set_plan, shows, spot_on,
  take_commission, tap,
}
import ./world/world { World }

with test_tabs

test "the room has a wall, a floor, a track and a garden" {
  set_time_limit(8m)
  tab = open_workshop()
  look(tab)
  expect shows(tab, vec2(0.4, 2.6), 0x27585c)
  expect shows(tab, vec2(4.3, 11), 0x775a4a)
  expect shows(tab, vec2(7.3, 8.14), 0x3d2a26)
  expect shows(tab, vec2(0.5, 21), 0x4f7f45)
}

fn hex(color: Color) -> Int {
  [0xe5333f, 0xffc629, 0x35b15a, 0x3585ee, 0x9d4fd0, 0xf7f8ff][Int(color)]
}

// Returns how many horses it looked at, which are those that are standing still and in view.
fn expect_horses(tab: BrowserTab, twin: World) -> Int {
  look(tab)
  still = twin.troop.puppets.filter(
    it => it.goal - it.along < 0.02 and it.place().x < 37 and it.facing.abs() > 0.99
  )
  for puppet in still {
    (horse, figure) = (puppet.horse, horses.figure(puppet, twin.time()))
    if 6 < figure.at.x < 32 { expect (figure.scale.x < 0) == (12 < figure.at.y < 18) }
    if puppet.coated == 0 {
      expect shows(tab, spot_on(figure, -0.365, 0.52), hex(horse.ordered))
      expect shows(tab, spot_on(figure, 0.34, 1.02), 0xe9c48d)
    } else if puppet.coated == 1 {
      expect shows(tab, spot_on(figure, 0.35, 1.04), hex(horse.ordered))
    }

    if puppet.saddled == 1 {
      expect shows(
        tab,
        spot_on(figure, -0.14, 0.855),
        if horse.tack == :plain { 0x8a4a25 } else { 0xffc93c },
      )
    }

    if puppet.place().y > 21 {
      feather = vec2(0.4, 1.17) + vec2(0, 0.31).rotate(direction(-0.35 - figure.tilt))
      expect shows(tab, spot_on(figure, feather.x, feather.y), 0xffc93c)
        == (horse.tack == :elaborate)
    }
  }

  still.size
}

test "each horse is drawn in its place, with its ticket or its coat, and its tack" {
  set_time_limit(8m)
  tab = open_workshop()
  var twin = World(1)
  play(tab, edit twin, 1)
  expect expect_horses(tab, twin) > 20
  play(tab, edit twin, 120)
  expect expect_horses(tab, twin) > 20
}

fn is_shown(world: World, serial: Int) -> Bool {
  world.troop.puppets.any(puppet => puppet.horse.serial == serial)
}

fn is_last_frame(world: World, serial: Int) -> Bool {
  var next = copy world
  next.step(0.1)
  not is_shown(next, serial)
}

test "in a wide window, the picture doesn't change where a shipped horse goes from it" {
  set_time_limit(8m)
  (width, height) = each((844, 390), (2560, 600))
  tab = open_workshop(width, height)
  var twin = World(1)
  serial = twin.workshop.line.parade[0].serial
  play_until(tab, edit twin, world => is_last_frame(world, serial))
  leader = twin.troop.puppets.first_where(it => it.horse.serial == serial) else panic("it has gone")
  figure = horses.figure(leader, twin.time())
  parts = [spot_on(figure, -0.55, 0.7), spot_on(figure, 0, 0.65), spot_on(figure, 0.4, 1.05)]
  look(tab)
  before = parts.map(at => color_at(tab, at))
  play(tab, edit twin, 1)
  look(tab)
  expect not is_shown(twin, serial) and parts.map(at => color_at(tab, at)) == before
}

test "a wash sends paint through the air, and leaves it on the floor" {
  set_time_limit(8m)
  tab = open_workshop()
  var twin = World(1)
  play_until(
    tab,
    edit twin,
    world => world.spills.splashes.any(it => it.radius >= 0.6 and 0.2 < it.age < 0.4),
  )
  splash = twin.spills.splashes.last_where(it => it.radius >= 0.6) else panic("nothing was flung")
  look(tab)
  expect shows(tab, splash.in_air(0.015), hex(splash.color))
  expect not shows(tab, splash.at + vec2(0.3, 0.1), hex(splash.color))
  play(tab, edit twin, 9)
  look(tab)
  expect shows(tab, splash.at + vec2(0.3, 0.1), hex(splash.color))
}

test "the bunting has a flag for each painted horse, and the pile a plank for each spare stall" {
  set_time_limit(8m)
  tab = open_workshop()
  var twin = World(1)
  play_until(tab, edit twin, world => world.bunting.slack < 0.02)
  look(tab)
  for k in 8..58 {
    x: F32 = 37.5 - F32(k) * 0.56
    expect shows(tab, vec2(x, 0.35 + 0.36 * (x * 0.4134).sin().abs()), hex(twin.bunting.flags[k]))
  }

  for k in twin.workshop.spare_timber() - 2..twin.workshop.spare_timber() + 2 {
    plank = vec2(1.37 + F32(k % 4) * 0.62, 11.9 - F32(k / 4) * 0.17)
    expect shows(tab, plank, 0xdfbc87) == (k < twin.workshop.spare_timber())
  }
}

test "the painter sprays the horse, and turns to the tub for a wash" {
  set_time_limit(8m)
  tab = open_workshop()
  var twin = World(1)
  (at_horse, at_tub, tub_water) = (vec2(27.52, 4.92), vec2(28.28, 4.92), vec2(29.8, 5.45))
  play_until(tab, edit twin, world => world.crew.spraying > 0.9 and world.crew.washing < 0.01)
  look(tab)
  expect shows(tab, at_horse, 0xf2bd96) and not shows(tab, at_tub, 0xf2bd96)
  expect shows(tab, tub_water, 0xbfe6f2)
  mist = List.filled_by(16, k => vec2(26.33 + F32(k % 4) * 0.06, 6.2 + F32(k / 4) * 0.07))
  expect mist.any(at => shows(tab, at, hex(twin.workshop.line.painter.gun)))
  expect shows(tab, vec2(1.05, 5.08), 0xf2bd96)  // This is the carver.

  play_until(tab, edit twin, world => world.crew.washing > 0.99)
  look(tab)
  expect shows(tab, at_tub - vec2(0.15, 0), 0xf2bd96) and not shows(tab, at_horse, 0xf2bd96)
}

test "the saddlers leave their bench for tea" {
  set_time_limit(8m)
  tab = open_workshop()
  var twin = World(1)
  (at_bench, at_table) = (vec2(12.85, 12.16), vec2(8.6, 10.8))
  look(tab)
  expect shows(tab, at_bench, 0xf2bd96) and not shows(tab, at_table, 0xf2bd96)
  play_until(tab, edit twin, world => world.crew.resting > 0.999)
  look(tab)
  expect shows(tab, at_table, 0xf2bd96) and not shows(tab, at_bench, 0xf2bd96)
}

// Which stalls of the painter's top lane are drawn, from the front.
fn top_lane(tab: BrowserTab) -> Text {
  look(tab)
  List
    .filled_by(8, k => if shows(tab, vec2(20.97 - F32(k) * 1.45, 5.3), 0x33403f) {
      "#"
    } else {
      "."
    })
    .join("")
}

test "a tap builds a lane, its knob takes a stall down, and a drag sets its length" {
  set_time_limit(8m)
  tab = open_workshop()
  point(tab, vec2(14.5, 5.5))
  expect top_lane(tab) == "........"
  expect shows(tab, vec2(16.3, 5.4), 0xc9a050) and not shows(tab, vec2(13.4, 5.4), 0xc9a050)
  tap(tab, vec2(14.5, 5.5))
  expect top_lane(tab) == "#####..."
  expect shows(tab, vec2(14.3, 5.58), 0xfff3d9)
  tap(tab, vec2(14.3, 5.7))
  expect top_lane(tab) == "####...."

  point(tab, vec2(15.75, 5.7))
  tab.pointer_down()
  point(tab, vec2(11.5, 7))
  tab.pointer_up()
  expect top_lane(tab) == "#######."
}

test "a new lane of the saddlers' has its stalls, and a track that leads to them" {
  set_time_limit(8m)
  tab = open_workshop()
  (second_stall, third_stall, track) = (vec2(18.47, 17.3), vec2(19.92, 17.3), vec2(28.2, 17.55))
  look(tab)
  expect not shows(tab, second_stall, 0x33403f) and not shows(tab, track, 0x3d2a26)
  tap(tab, second_stall)
  look(tab)
  expect shows(tab, second_stall, 0x33403f) and shows(tab, track, 0x3d2a26)
  expect not shows(tab, third_stall, 0x33403f)
}

test "a lane that's taken down keeps its track until its last horse has left" {
  set_time_limit(8m)
  tab = open_workshop()
  var twin = World(1)
  track = vec2(9.9, 9.4)
  tab.click("Plans")
  tab.type("Painter’s bank, lane 4", "0")
  tab.click("Close")
  expect twin.workshop.resize(:painter, 3, 0) is none
  look(tab)
  expect shows(tab, track, 0x3d2a26)
  play_until(tab, edit twin, world => world.workshop.line.painter_bank.lanes[3].horses.is_empty())
  look(tab)
  expect not shows(tab, track, 0x3d2a26)
}

test "a lane is built as far as the timber goes, and the page says why it stopped" {
  set_time_limit(8m)
  tab = open_workshop()
  expect World(1).workshop.spare_timber() == 15
  tap(tab, vec2(27.5, 17.5))
  tap(tab, vec2(16.5, 10.7))
  expect not tab.has_text(css("body"), "out of timber")
  tap(tab, vec2(10.5, 5.5))
  expect tab.has_text(css("body"), "out of timber")
  expect top_lane(tab) == "###....."
}

test "the wheel zooms in, and a drag on bare floor pans" {
  set_time_limit(8m)
  tab = open_workshop()
  before = tab.bounding_box(css(".washes"))
  tab.scroll_by(css("canvas"), 0.0, -300.0)
  zoomed = tab.bounding_box(css(".washes"))
  expect zoomed.width > before.width * 1.2

  tab.point_at(css("canvas"), 760.0, 490.0)
  tab.pointer_down()
  tab.point_at(css("canvas"), 720.0, 490.0)
  tab.pointer_up()
  expect (tab.bounding_box(css(".washes")).x - zoomed.x + 40.0).abs() < 1.0
}

test "the picture comes back after the GPU is lost" {
  set_time_limit(8m)
  tab = open_workshop()
  tap(tab, vec2(14.5, 5.5))
  tab.lose_gpu()
  wait(3s)
  expect tab.is_visible("This page needs WebGPU.")
  wait(5s)
  wait(3s)
  expect top_lane(tab) == "#####..."
}

test "the apprentice, the cat and her prints are where they should be" {
  set_time_limit(8m)
  tab = open_workshop()
  var twin = World(1)
  play_until(
    tab,
    edit twin,
    world => world.cat.body.at.x < 21 and world.cat.prints.any(print => print.strength > 0.8),
  )
  look(tab)
  expect shows(tab, twin.cat.body.at - vec2(0.2, 0.42), 0xe08a35)
  expect shows(
    tab,
    twin.apprentice.body.at + vec2(twin.apprentice.body.facing * 0.05, -0.45),
    0x7a5aa8,
  )
  print = twin.cat.prints.last_where(print => print.at.x > 22) else panic("she left no prints")
  expect shows(tab, print.at, hex(print.color))
}

test "a rosette brings confetti, and is pinned to the wall" {
  set_time_limit(8m)
  tab = open_workshop()
  var twin = World(1)
  second_rosette = vec2(8.26, 3.48)
  over_bench = List.filled_by(30, k => vec2(10.9 + F32(k) * 0.06, 11.5))
  look(tab)
  expect not shows(tab, second_rosette, 0xffc93c)
  expect not over_bench.any(at => Color.all.any(color => shows(tab, at, hex(color))))
  play_until(tab, edit twin, world => world.cheers.get(:saddlers) is some(age) and age > 0.15)
  look(tab)
  expect shows(tab, second_rosette, 0xffc93c)
  expect over_bench.any(at => Color.all.any(color => shows(tab, at, hex(color))))
}

test "a win is celebrated with a great rosette, and meeting one goal isn't" {
  set_time_limit(8m)
  (plan, is_win) = each(("33200/33000", true), ("44400/11000", false))
  tab = open_workshop()
  take_commission(tab, "Village fair")
  set_plan(tab, plan)
  _ = gallop_through(tab)
  wait(300ms)
  tab.click("Pause")
  look(tab)

  // Confetti may be in front of a part of it. The day's first rosette would be on the wall.
  expect [vec2(19.6, 10.4), vec2(20.4, 10.4)].any(at => shows(tab, at, 0xffc93c)) == is_win
  expect not shows(tab, vec2(7.6, 3.48), 0xffc93c)
}

test "night falls, and the lanterns are lit" {
  set_time_limit(8m)
  tab = open_workshop()
  (window, lantern) = (vec2(5.2, 2.5), vec2(17, 18.76))
  look(tab)
  expect shows(tab, window, 0xaee0f5) and not shows(tab, lantern, 0xffe050)
  tab.click("Gallop")
  wait(30s)
  look(tab)
  expect shows(tab, window, 0x161c48) and shows(tab, lantern, 0xffe050)
}

test "the picture shows when it has the keyboard's focus, and says which keys move it" {
  tab = open_tab("/")
  hint = "The arrow keys look around, and + and − zoom."
  expect not tab.is_visible(hint)
  tab.press("tab")
  expect tab.is_focused(css("canvas")) and tab.is_visible(hint)
  tab.press("tab")
  expect not tab.is_visible(hint)
}

test "Tab reaches everything that has a tooltip" {
  tab = open_tab("/")
  var reached = 0
  for _ in 0..tab.count(css("button, select, [tabindex]")) {
    tab.press("tab")
    reached += tab.count(css("[data-tip]:focus"))
  }

  expect reached == tab.count(css("[data-tip]")) and reached > 0
}

test "nothing that a person does breaks the page" { open_tab("/").run_random_steps(40) }

test "a browser with no GPU is told so" {
  expect open_tab("/").is_visible("This page needs WebGPU.")
}
