import test_tabs { BoundingBox, becomes_true, css, wait }
import ./viewing {
  click_and_wait, gallop_through, is_in_window, is_inside, look, on_canvas, open_workshop,
  play_until, point, set_plan, shows, take_commission, tap,
}
import ./world/world { World }

with test_tabs

test "a wash is counted on the slate, and the painter grumbles" {
  set_time_limit(8m)
  tab = open_workshop()
  var twin = World(1)
  washes = twin.workshop.line.painter.washes
  expect tab.texts(css(".washes")) == ["{washes} washes"]
  play_until(tab, edit twin, world => world.workshop.line.painter.washes > washes)
  expect tab.texts(css(".washes")) == ["{washes + 1} washes"]
  expect words_of(tab, ".speech.painter").ends_with(["!", ".", "…", "?", "!"][(washes + 1) % 5])
  expect words_of(tab, ".stencil.painter p")
    == "no match, so on to {twin.workshop.line.painter.gun.name}"

  play_until(tab, edit twin, world => world.bunting.run() == 1)
  play_until(tab, edit twin, world => world.bunting.run() == 4)
  expect words_of(tab, ".speech.painter") == "4 in a row"
  expect words_of(tab, ".stencil.painter p") == "keeping to {twin.workshop.line.painter.gun.name}"
}

fn words_of(tab: test_tabs.BrowserTab, selector: Str) -> Text { tab.texts(css(selector)).join("|") }

test "a tea break is counted, and the saddlers say why they've stopped" {
  set_time_limit(8m)
  tab = open_workshop()
  var twin = World(1)
  teas = twin.workshop.line.saddlers.teas
  play_until(tab, edit twin, world => world.workshop.line.saddlers.teas > max(teas, 1))
  expect words_of(tab, ".teas") == "{max(teas, 1) + 1} tea breaks"
  expect words_of(tab, ".speech.saddlers") == "A third fancy one? Tea first!"
  expect words_of(tab, ".stencil.saddlers p") == "only elaborate ones in front"
}

test "the banks show only their names once a commission has ended, and their reasons in the next run" {
  set_time_limit(8m)
  tab = open_workshop()
  names = "Painter’s bank|Saddlers’ bank"
  take_commission(tab, "Village fair")
  set_plan(tab, "22220/33000")
  expect gallop_through(tab)[0] == "Won" and words_of(tab, ".stencil > *") == names

  click_and_wait(tab, "Try again")
  expect words_of(tab, ".stencil > *") == names
  tab.click("Start")
  for shop in ["painter", "saddlers"] {
    expect tab.count(css(".stencil.{shop} p")) == 0
    expect becomes_true(30s, () => tab.count(css(".stencil.{shop} p")) == 1)
  }

  tab.click("Back to the day")
  expect words_of(tab, ".stencil p") == "no match, so on to buttercup|only plain ones in front"
}

test "pointing at a horse shows its order, and a tap makes it overdue" {
  set_time_limit(8m)
  tab = open_workshop()
  horse = World(1).workshop.line.painter_bank.lanes[3].horses[0]
  (body, mark) = (vec2(20.97, 8.75), vec2(21.74, 7.95))
  expect words_of(tab, ".ticket") == ""
  point(tab, body)
  expect words_of(tab, ".ticket")
    == "No. {horse.serial + 1}: {horse.ordered.name}, {horse.tack.name}"
  look(tab)
  expect not shows(tab, mark, 0xff5a2b)
  tap(tab, body)
  look(tab)
  expect shows(tab, mark, 0xff5a2b)
}

test "a sign stays at its place in the picture" {
  set_time_limit(8m)
  tab = open_workshop()
  (slate, (x, y)) = (tab.bounding_box(css(".washes")), on_canvas(tab, vec2(31.1, 2.2)))
  expect (slate.x + slate.width / 2.0 - x).abs() < 2.0
    and (slate.y + slate.height / 2.0 - y).abs() < 2.0
}

test "an upright phone opens with the whole title and the whole hint" {
  set_time_limit(8m)
  (width, height) = each((390, 780), (320, 568))
  tab = open_workshop(width, height)
  expect words_of(tab, "h1") == "Runs of Dappled Horses"
  expect words_of(tab, "h1 + p")
    == "Tap a + to build a lane, or drag its brass knob. Long runs save the painter a wash."
  expect is_inside(tab.bounding_box(css("hgroup")), tab.bounding_box(css(".stage")))
}

test "any window opens with the board in view, large enough to read and clear of the banks" {
  set_time_limit(8m)
  tab = open_workshop()
  for width in [1280, 320, 360, 390, 480, 568, 599, 600, 641, 667, 768, 844, 1920, 2560] {
    for height in [760, 240, 320, 390, 480, 568, 600, 780, 1024, 1400] {
      tab.resize(width, height)
      wait(100ms)
      (stage, canvas) = (tab.bounding_box(css(".stage")), tab.bounding_box(css("canvas")))
      (board, hint) = (tab.bounding_box(css("hgroup")), tab.bounding_box(css("h1 + p")))
      bar = tab.bounding_box(css(".bar"))
      expect is_in_window(stage, width, height)
      expect is_inside(board, stage) and not tab.overflows_horizontally(css("hgroup"))

      // This is the room that the hint takes in type of 12 pixels, on however many lines.
      expect hint.width * hint.height >= 420.0 * 14.0

      // The board takes no room from the picture, which fits the window as it would without it.
      expect (canvas.height + bar.height - F64(height)).abs() < 1.0
      scale = if width < 600 {
        canvas.height / 22.2
      } else {
        min(canvas.width / 38.0, canvas.height / 22.2)
      }

      (washes, teas) = (tab.bounding_box(css(".washes")), tab.bounding_box(css(".teas")))
      expect (middle_of(teas) - middle_of(washes) - 14.8 * scale).abs() < 1.0

      // It's to the left of the whole workshop, or else above the plumes of the top lane, which
      // reach to 1.8 below the slate.
      expect board.x + board.width < washes.x + washes.width / 2.0 - 31.1 * scale
        or board.y + board.height < middle_of(washes) + 1.8 * scale + 0.5
      expect (middle_of(washes) - canvas.y - canvas.height / 2.0 + 8.9 * scale).abs() < 1.0
    }
  }
}

fn middle_of(box: BoundingBox) -> F64 { box.y + box.height / 2.0 }

test "the board goes back to its place on the wall once the player looks around" {
  set_time_limit(8m)
  tab = open_workshop(390, 780)
  tab.scroll_by(css("canvas"), 0.0, -300.0)
  (board, slate) = (tab.bounding_box(css("hgroup")), tab.bounding_box(css(".washes")))
  unit = (middle_of(tab.bounding_box(css(".teas"))) - middle_of(slate)) / 14.8
  expect (slate.x + slate.width / 2.0 - board.x - board.width / 2.0 - 15.9 * unit).abs() < 2.0
}
