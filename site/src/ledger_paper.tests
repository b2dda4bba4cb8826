import test_tabs { css, role }
import ./viewing {
  click_and_wait, gallop_through, open_workshop, play_until, read_ledger, set_plan, take_commission,
}
import ./world/world { World }

with test_tabs

test "the ledger lists a herd once it's finished" {
  set_time_limit(8m)
  tab = open_workshop()
  var twin = World(1)
  click_and_wait(tab, "Ledger")
  expect tab.has_text(role(:dialog), "No herd has been finished yet.")
  tab.click("Close")
  play_until(tab, edit twin, world => world.workshop.ledger.entries[0].saddlers.is_done())
  tab.click("Ledger")
  fair = twin.workshop.ledger.entries[0]
  expect tab.texts(css("tbody td")) == [
    "1",
    "Village fair",
    "{fair.unsorted_washes}",
    "{fair.painter.stops}",
    "{fair.saddlers.stops}",
    "Painter, Saddlers",
  ]
}

test "the ledger has the latest attempt first, until a heading sorts it" {
  set_time_limit(8m)
  tab = open_workshop(1280, 760)
  take_commission(tab, "Nursery")
  set_plan(tab, "44400/44000")
  expect gallop_through(tab)
    == ["Missed by 2 washes", "12 washes (goal: 10 or fewer)", "0 tea breaks (goal: 1 or fewer)"]
  click_and_wait(tab, "Try again")
  set_plan(tab, "55000/55000")
  expect gallop_through(tab)
    == ["Missed by 8 washes", "18 washes (goal: 10 or fewer)", "0 tea breaks (goal: 1 or fewer)"]
  expect read_ledger(tab) == [
    "2 | 55000/55000 | 18 | 0 | Missed by 8 washes",
    "1 | 44400/44000 | 12 | 0 | Missed by 2 washes",
  ]

  click_and_wait(tab, "Ledger")
  tab.click("Washes")
  expect tab.texts(css("tbody td")).chunks(5).map(cells => cells[0]) == ["1", "2"]
}
