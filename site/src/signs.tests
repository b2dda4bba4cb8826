import test_tabs { BoundingBox, css }
import ./viewing { look, open_workshop, play_until, point, shows, tap }
import ./world/world { World }

with test_tabs

test "a wash is counted on the slate, and the painter grumbles" {
  set_time_limit(8m)
  tab = open_workshop()
  var twin = World(1)
  washes = twin.workshop.line.painter.washes
  expect tab.texts(css(".washes")) == ["{washes} washes"]
  play_until(tab, edit twin, world => world.workshop.line.painter.washes > washes)
  expect tab.texts(css(".washes")) == ["{washes + 1} washes"]
  expect words_of(tab, ".speech.painter").ends_with(["!", ".", "…", "?", "!"][(washes + 1) % 5])
  expect words_of(tab, ".stencil.painter p")
    == "no match, so on to {twin.workshop.line.painter.gun.name}"

  play_until(tab, edit twin, world => world.bunting.run() == 1)
  play_until(tab, edit twin, world => world.bunting.run() == 4)
  expect words_of(tab, ".speech.painter") == "4 in a row"
  expect words_of(tab, ".stencil.painter p") == "keeping to {twin.workshop.line.painter.gun.name}"
}

fn words_of(tab: test_tabs.BrowserTab, selector: Str) -> Text { tab.texts(css(selector)).join("|") }

test "a tea break is counted, and the saddlers say why they've stopped" {
  set_time_limit(8m)
  tab = open_workshop()
  var twin = World(1)
  teas = twin.workshop.line.saddlers.teas
  play_until(tab, edit twin, world => world.workshop.line.saddlers.teas > max(teas, 1))
  expect words_of(tab, ".teas") == "{max(teas, 1) + 1} tea breaks"
  expect words_of(tab, ".speech.saddlers") == "A third fancy one? Tea first!"
  expect words_of(tab, ".stencil.saddlers p") == "only elaborate ones in front"
}

test "pointing at a horse shows its order, and a tap makes it overdue" {
  set_time_limit(8m)
  tab = open_workshop()
  horse = World(1).workshop.line.painter_bank.lanes[3].horses[0]
  (body, mark) = (vec2(20.97, 8.75), vec2(21.74, 7.95))
  expect words_of(tab, ".ticket") == ""
  point(tab, body)
  expect words_of(tab, ".ticket")
    == "No. {horse.serial + 1}: {horse.ordered.name}, {horse.tack.name}"
  look(tab)
  expect not shows(tab, mark, 0xff5a2b)
  tap(tab, body)
  look(tab)
  expect shows(tab, mark, 0xff5a2b)
}

test "a sign stays at its place in the picture" {
  set_time_limit(8m)
  tab = open_workshop()
  (slate, (x, y)) = (tab.bounding_box(css(".washes")), viewing.on_canvas(tab, vec2(31.1, 2.2)))
  expect (slate.x + slate.width / 2.0 - x).abs() < 2.0
    and (slate.y + slate.height / 2.0 - y).abs() < 2.0
}

fn is_inside(inner: BoundingBox, outer: BoundingBox) -> Bool {
  outer.x <= inner.x
    and outer.y <= inner.y
    and inner.x + inner.width <= outer.x + outer.width
    and inner.y + inner.height <= outer.y + outer.height
}

test "an upright phone opens with the whole title and the whole hint" {
  set_time_limit(8m)
  (width, height) = each((390, 780), (320, 568))
  tab = open_workshop(width, height)
  expect words_of(tab, "h1") == "Runs of Dappled Horses"
  expect words_of(tab, "h1 + p")
    == "Tap a + to build a lane, or drag its brass knob. Long runs save the painter a wash."
  expect is_inside(tab.bounding_box(css("hgroup")), tab.bounding_box(css(".stage")))
}
