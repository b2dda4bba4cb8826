import test_tabs { BrowserTab, css, open_tab, wait }
import ./viewing {
  await_result, click_and_wait, gallop_through, open_workshop, read_ledger, set_plan, spare_timber,
  take_commission,
}

with test_tabs

// Each row of the list, but for its button. A rosette is shown as a star.
fn read_offers(tab: BrowserTab) -> List<Text> {
  click_and_wait(tab, "Commissions")
  cells = tab.texts(css("tbody td"))
  rows = List.filled_by(6, k => {
    rosettes = tab.count(css("tbody tr:nth-child({k + 1} of :has(td)) .won"))
    "{"*".repeat(rosettes)}{cells[k * 6..k * 6 + 5].join(" | ")}"
  })

  click_and_wait(tab, "Close")
  rows
}

const untried: List<Text> = [
  "Snow and strays | 16 | 11 | 1 | None yet",
  "Village fair | 14 | 10 | 1 | None yet",
  "Royal parade | 32 | 6 | 0 | None yet",
  "Restless circus | 22 | 14 | 0 | None yet",
  "Rainbow | 28 | 13 | 0 | None yet",
  "Nursery | 20 | 10 | 1 | None yet",
]

test "all six commissions are listed, with their timber and goals" {
  set_time_limit(2m)
  expect read_offers(open_tab("/")) == untried
}

test "every commission's button is in view, whatever the window's width" {
  set_time_limit(2m)
  tab = open_tab("/")
  tab.click("Commissions")
  for width in [320, 390, 600, 667, 700, 768, 844, 1280] {
    tab.resize(width, 780)
    (button, paper) = (tab.bounding_box("Take Nursery"), tab.bounding_box(css("dialog")))
    expect button.x + button.width < paper.x + paper.width
  }
}

test "the ledger has every attempt and the list has the best, which alone survives a reload" {
  set_time_limit(60m)
  tab = open_workshop()
  take_commission(tab, "Village fair")
  for (plan, best) in [
    ("00100/00100", "Village fair | 14 | 10 | 1 | 34 washes and 6 tea breaks, by 00100/00100"),
    ("44400/11000", "Village fair | 14 | 10 | 1 | 9 washes and 5 tea breaks, by 44400/11000"),
    ("33200/33000", "*Village fair | 14 | 10 | 1 | 10 washes and no tea breaks, by 33200/33000"),
    ("33300/22000", "*Village fair | 14 | 10 | 1 | 9 washes and 1 tea break, by 33300/22000"),
    ("22220/33000", "*Village fair | 14 | 10 | 1 | 9 washes and no tea breaks, by 22220/33000"),
    ("33300/21110", "*Village fair | 14 | 10 | 1 | 9 washes and no tea breaks, by 22220/33000"),
  ] {
    set_plan(tab, plan)
    _ = gallop_through(tab)
    expect read_offers(tab)[1] == best
    click_and_wait(tab, "Try again")
  }

  expect read_ledger(tab) == [
    "6 | 33300/21110 | 9 | 0 | Won",
    "5 | 22220/33000 | 9 | 0 | Won",
    "4 | 33300/22000 | 9 | 1 | Won",
    "3 | 33200/33000 | 10 | 0 | Won",
    "2 | 44400/11000 | 9 | 5 | Missed by 4 tea breaks",
    "1 | 00100/00100 | 34 | 6 | Missed by 24 washes and 5 tea breaks",
  ]
  expect tab.texts(css(".score p small")) == ["goal: 10 or fewer", "goal: 1 or fewer"]
  expect spare_timber(tab) == "0 stalls to build"

  offers = read_offers(tab)
  take_commission(tab, "Rainbow")
  tab.click("Start")
  wait(10s)
  tab.reload()
  wait(200ms)
  expect tab.texts(css(".washes")) == ["13 washes"] and tab.count(css(".brief")) == 0
  expect read_offers(tab) == offers and offers[4] == untried[4]
  take_commission(tab, "Village fair")
  expect read_ledger(tab).is_empty()
}

test "a record that an earlier visit saved is listed, with its rosette" {
  set_time_limit(8m)
  tab = open_workshop(1280, 760)
  tab.store(
    :local,
    "records",
    `{"best":[["fair",{"commission":"fair","plan":{"painter":[2,2,2,2,0],"saddlers":[3,3,0,0,0]},"washes":9,"teas":0}]]}`,
  )
  tab.reload()
  expect read_offers(tab)[1]
    == "*Village fair | 14 | 10 | 1 | 9 washes and no tea breaks, by 22220/33000"
}

test "the page opens with nonsense in place of the records" {
  set_time_limit(2m)
  tab = open_tab("/")
  tab.store(:local, "records", each("nonsense", "", "null", "[1]", `{"best":[["fair",7]]}`))
  tab.reload()
  expect read_offers(tab) == untried
}

test "a commission can be won if the records can't be read, or can't be saved" {
  set_time_limit(8m)
  is_full = each(false, true)
  tab = open_workshop()
  tab.store(:local, "records", "nonsense")
  tab.set_storage_full(is_full)
  tab.reload()
  wait(200ms)
  take_commission(tab, "Village fair")
  set_plan(tab, "33200/33000")
  expect gallop_through(tab)[0] == "Won" and read_ledger(tab).size == 1
  tab.click("Try again")
  expect tab.is_visible("Start")
  tab.click("Commissions")
  expect tab.has_text(css("dialog"), "couldn’t save your best attempts") == is_full
  tab.reload()
  expect read_offers(tab)[1].starts_with("*") == not is_full
}

test "two tabs that play at once keep each other's records" {
  set_time_limit(8m)
  (first, second) = (open_workshop(), open_workshop())
  take_commission(first, "Nursery")
  set_plan(first, "43330/22200")
  take_commission(second, "Village fair")
  first.click("Gallop")
  first.click("Start")
  set_plan(second, "33200/33000")
  _ = gallop_through(second)
  _ = await_result(first)
  for tab in [first, second] {
    expect read_offers(tab).map(row => row.starts_with("*"))
      == [false, true, false, false, false, true]
  }
}
