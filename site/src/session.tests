import shading { vec2 }
import test_tabs { BrowserTab, becomes_true, css, role, wait }
import ./rules/helpers { planned }
import ./viewing {
  await_result, click_and_wait, color_at, enter_plan, gallop_through, lanes_of, look, open_workshop,
  play, play_until, point, read_lanes, read_ledger, set_plan, spare_timber, take_commission, tap,
}
import ./world/target

with test_tabs

const fixed = "There's no building or hurrying once a commission has started. Choose Try again to change the banks."

const won: List<Text> = ["Won", "10 washes (goal: 10 or fewer)", "0 tea breaks (goal: 1 or fewer)"]

// The colors of the floor where the paint lands, and of the route where the horses stand.
fn floor_and_route(tab: BrowserTab) -> List<test_tabs.TestColor> {
  look(tab)
  floor = List.filled_by(60, k => vec2(26 + F32(k % 12) * 0.6, 9.6 + F32(k / 12) * 0.5))
  route = List.filled_by(8, k => vec2(3.4 + F32(k) * 2.5, 7.3))
  (floor + route).map(at => color_at(tab, at))
}

test "a commission opens empty, with a stall in each bank, and no horse comes before the start" {
  set_time_limit(8m)
  tab = open_workshop()
  expect tab.count("Next herd") == 1 and not tab.is_visible("Back to the day")
  take_commission(tab, "Village fair")
  expect tab.count("Next herd") == 0 and tab.is_visible("Back to the day")
  tab.click("Gallop")
  wait(10s)
  expect tab.texts(css(".slate")) == ["0 washes", "0 tea breaks"]
  expect tab.texts(css(".score p small")) == ["goal: 10 or fewer", "goal: 1 or fewer"]
  expect spare_timber(tab) == "12 stalls to build"
  expect read_lanes(tab) == "00100/00100"
  tab.click("Plans")
  expect tab.texts(css(".lane small")).all(front => front == "Empty")
}

test "a commission is built within its timber, and once started refuses every change, and says why" {
  set_time_limit(8m)
  tab = open_workshop()
  take_commission(tab, "Village fair")
  set_plan(tab, "33200/33000")
  (chalk, knob, horse) = (vec2(20.97, 10.6), vec2(17.2, 5.72), vec2(20.97, 5))
  var twin = World.of(planned(:fair, "33200/33000"))
  tap(tab, chalk)
  expect tab.has_text(css(".toast"), "You're out of timber, and a commission earns no more.")

  tab.click("Start")
  expect tab.attribute("Walk", "aria-pressed") == "true"
  tab.click("Pause")
  twin.workshop.start()
  play_until(tab, edit twin, world => target.find(world, horse) is :horse(_))
  lanes = read_lanes(tab)
  expect lanes == "33200/33000"
  for meddling in 0..5 {
    wait(6s)
    expect tab.count(css(".toast")) == 0
    match meddling {
      0 => tap(tab, chalk)
      1 => tap(tab, knob)
      2 => tap(tab, horse)
      3 => {
        point(tab, knob)
        tab.pointer_down()
        for x in [18.6, 20.0] { point(tab, vec2(F32(x), 5.72)) }
        tab.pointer_up()
      }
      else => {
        tab.click("Plans")
        expect tab.has_text(role(:dialog), fixed)
        tab.press_in("Painter’s bank, lane 1", "left")
        expect tab.value("Painter’s bank, lane 1") == "3"
        tab.press_in("Hurry Painter’s bank, lane 1", "enter")
        tab.click("Close")
      }
    }

    expect tab.count(css(".toast")) == 1 and tab.has_text(css(".toast"), fixed)
    expect read_lanes(tab) == lanes
  }

  tab.click("Walk")
  expect await_result(tab) == won
}

test "trying again keeps the banks, and clears the horses, the splashes and the counts" {
  set_time_limit(8m)
  tab = open_workshop()
  take_commission(tab, "Village fair")
  set_plan(tab, "33200/33000")
  clean = floor_and_route(tab)
  tab.click("Gallop")
  tab.click("Start")
  expect becomes_true(30s, () => tab.texts(css(".washes")) == ["3 washes"])
  tab.click("Pause")
  soiled = floor_and_route(tab)
  expect soiled[..60] != clean[..60] and soiled[60..] != clean[60..]

  tab.click("Try again")
  expect floor_and_route(tab) == clean
  expect tab.texts(css(".slate")) == ["0 washes", "0 tea breaks"]
  expect read_lanes(tab) == "33200/33000" and read_ledger(tab).is_empty()

  tab.click("Start")
  tab.click("Gallop")
  expect await_result(tab) == won and read_ledger(tab) == ["1 | 33200/33000 | 10 | 0 | Won"]
}

test "a press that came down in a commission does nothing to the day" {
  set_time_limit(8m)
  tab = open_workshop()
  take_commission(tab, "Village fair")
  point(tab, vec2(14.5, 5.5))
  tab.pointer_down()
  tab.press_in("Back to the day", "enter")
  tab.pointer_up()
  expect read_lanes(tab) == "04440/03300"
}

test "an untouched commission is lost, and the page says by how much" {
  set_time_limit(8m)
  tab = open_workshop()
  take_commission(tab, "Village fair")
  set_plan(tab, "00100/00100")
  expect gallop_through(tab) == [
    "Missed by 24 washes and 5 tea breaks",
    "34 washes (goal: 10 or fewer)",
    "6 tea breaks (goal: 1 or fewer)",
  ]
  wait(3s)
  expect tab.texts(css(".score strong")) == ["34 washes", "6 tea breaks"]
  expect tab.count(css(".speech.saddlers, .toast")) == 0

  // The attempt is listed once, and only for its own commission.
  for (title, count) in [("Rainbow", 0), ("Village fair", 1)] {
    tab.click("Back to the day")
    take_commission(tab, title)
    expect read_ledger(tab).size == count
  }
}

test "the README's first game is won, with 9 washes and no tea breaks" {
  set_time_limit(8m)
  tab = open_workshop(1280, 760)
  take_commission(tab, "Village fair")
  click_and_wait(tab, "Plans")
  enter_plan(tab, "22220/33000")
  click_and_wait(tab, "Close")
  tab.click("Start")
  expect await_result(tab)
    == ["Won", "9 washes (goal: 10 or fewer)", "0 tea breaks (goal: 1 or fewer)"]
}

test "a commission is won with all of its timber, and both counts just at their goals" {
  set_time_limit(8m)
  tab = open_workshop(1280, 760)
  take_commission(tab, "Snow and strays")
  click_and_wait(tab, "Plans")
  enter_plan(tab, "33330/22000")
  click_and_wait(tab, "Close")
  expect spare_timber(tab) == "0 stalls to build"
  tab.click("Start")
  expect await_result(tab)
    == ["Won", "11 washes (goal: 11 or fewer)", "1 tea break (goal: 1 or fewer)"]
}

test "taking the same commission again drops its unfinished attempt, and its banks" {
  set_time_limit(8m)
  tab = open_workshop(1280, 760)
  take_commission(tab, "Village fair")
  click_and_wait(tab, "Plans")
  enter_plan(tab, "22220/33000")
  click_and_wait(tab, "Close")
  tab.click("Start")
  wait(10s)
  take_commission(tab, "Village fair")
  expect tab.is_visible("Start") and read_lanes(tab) == "00100/00100"
  expect spare_timber(tab) == "12 stalls to build"
  tab.click("Ledger")
  expect tab.has_text(role(:dialog), "No attempt at Village fair has been finished on this visit.")
}

test "the day comes back at its own speed, and not the commission's" {
  set_time_limit(8m)
  tab = open_workshop(1280, 760)
  pressed = css(".bar [aria-pressed=true]")
  tab.press("2")
  expect tab.texts(pressed) == ["Trot"]
  take_commission(tab, "Rainbow")
  tab.press("3")
  tab.click("Start")
  expect tab.texts(pressed) == ["Gallop"]
  wait(3s)
  tab.click("Back to the day")
  expect tab.count(css(".brief")) == 0 and tab.texts(pressed) == ["Trot"]
}

// All that the page says, and the picture's colors at 190 places.
fn snapshot(tab: BrowserTab) -> (Text, Text, List<test_tabs.TestColor>) {
  look(tab)
  places = List.filled_by(190, k => vec2(1.3 + F32(k % 19) * 1.95, 0.6 + F32(k / 19) * 2.25))
  (tab.screen(), read_lanes(tab), places.map(at => color_at(tab, at)))
}

test "the day comes back just as it stood, and plays on as it would have" {
  set_time_limit(8m)
  tab = open_workshop()
  before = snapshot(tab)
  take_commission(tab, "Village fair")
  set_plan(tab, "33200/33000")
  expect gallop_through(tab) == won
  take_commission(tab, "Rainbow")
  tab.click("Start")
  wait(10s)
  tab.scroll_by(css("canvas"), 0.0, -300.0)
  tab.click("Back to the day")
  wait(1s)
  expect tab.attribute("Pause", "aria-pressed") == "true"
  expect tab.texts(css(".slate, .timber strong")) == ["13 washes", "1 tea break", "15"]
  expect snapshot(tab) == before

  var twin = World(1)
  play(tab, edit twin, 300)
  resumed = snapshot(tab)
  expect resumed != before and resumed.1 == lanes_of(twin)
  tab.reload()
  wait(200ms)
  play(tab, edit twin, 300)
  expect snapshot(tab) == resumed
}

// Enters a plan that takes all the timber, and taps a chalk + in the painter's last lane.
fn overbuild(tab: BrowserTab, plan: Str) -> List<Text> {
  tab.click("Plans")
  enter_plan(tab, plan)
  tab.click("Close")
  wait(6s)
  expect spare_timber(tab) == "0 stalls to build"
  tap(tab, vec2(16.5, 10.7))
  tab.texts(css(".toast"))
}

test "the day offers more timber until there are 60 stalls, and then says that's the most" {
  set_time_limit(8m)
  tab = open_workshop()
  expect overbuild(tab, "55550/44410")
    == ["You're out of timber. Shorten another lane, or finish a herd to earn more. ×"]
  tab.click("Gallop")
  wait(2m)
  tab.click("Pause")
  expect spare_timber(tab) == "27 stalls to build"
  expect overbuild(tab, "88880/88840")
    == ["You're out of timber, and 60 stalls is the most there can be. Shorten another lane. ×"]
}
