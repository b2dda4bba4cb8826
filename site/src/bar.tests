import shading
import test_tabs { BrowserTab, becomes_true, css, wait }
import ./viewing { enter_plan, open_workshop, play_until, spare_timber, tap }
import ./world/world { World }

with test_tabs

test "the bar has each shop's herd, its count and its goal" {
  set_time_limit(8m)
  tab = open_workshop()
  var twin = World(1)
  play_until(tab, edit twin, world => world.workshop.ledger.entries[1].painter.finished == 47)
  (nursery, circus) = (twin.workshop.ledger.entries[1], twin.workshop.ledger.entries[2])
  expect tab.texts(css(".score h2 small")) == ["Restless circus", "Nursery"]
  expect tab.texts(css(".score strong"))
    == [words.stops(:painter, circus.painter.stops), words.stops(:saddlers, nursery.saddlers.stops)]
  expect tab.texts(css(".score p small")) == ["rosette for 14 or fewer", "rosette for 1 or fewer"]
  expect tab.attribute(css(".painter progress"), "value") == "{circus.painter.finished}"

  play_until(tab, edit twin, world => world.workshop.ledger.entries[1].painter.is_done())
  stops = twin.workshop.ledger.entries[1].painter.stops
  expect tab.has_text(css(".toast"), "Nursery painted, with {stops} washes.")
  expect tab.has_text(css(".toast"), "A rosette") == (stops <= 12)
  expect tab.texts(css(".painter h2 small")) == ["Restless circus"]
  expect tab.texts(css(".rosettes"))
    == Shop.all.map(shop => "{twin.workshop.ledger.rosettes(shop)}")
}

test "building uses up the spare timber" {
  set_time_limit(8m)
  tab = open_workshop()
  expect spare_timber(tab) == "15 stalls to build"
  tap(tab, shading.vec2(14.5, 5.5))
  expect spare_timber(tab) == "10 stalls to build"
}

test "the herd that's chosen is the next to be carved" {
  set_time_limit(8m)
  tab = open_workshop()
  tab.type("Next herd", "Rainbow")
  tab.click("Gallop")
  expect becomes_true(40s, () => tab.texts(css(".painter h2 small")) == ["Rainbow"])
  expect tab.value("Next herd") != "rainbow"
}

test "the bar fits a phone, and leaves most of it to the picture" {
  tab = test_tabs.open_tab("/")
  tab.resize(390, 800)
  expect not tab.overflows_horizontally(css(".bar"))
  expect tab.bounding_box(css("canvas")).height > 560.0
}

test "the day opens with the same figures at every visit" {
  set_time_limit(8m)
  tab = open_workshop()
  expect tab.texts(css(".slate")) == ["13 washes", "1 tea break"]
  expect tab.texts(css(".score.painter h2 small")) == ["Nursery"]
  expect tab.texts(css(".score.painter strong")) == ["6 washes"]
  expect spare_timber(tab) == "15 stalls to build"
}

test "a goal of 0 says what there's to be none of, and all of it shows on a phone" {
  set_time_limit(8m)
  tab = open_workshop()
  tab.resize(390, 780)
  expect tab.texts(css(".score.saddlers p small")) == ["rosette for 1 or fewer"]
  tab.click("Gallop")
  expect becomes_true(60s, () => tab.texts(css(".saddlers h2 small")) == ["Snow and strays"])
  expect tab.texts(css(".score.saddlers p small")) == ["rosette for no tea breaks"]
  expect not tab.overflows_horizontally(css(".score.saddlers"))
}

// The herd that the bar has for a shop, and its count.
fn read_score(tab: BrowserTab, shop: Shop) -> Text {
  tab.texts(css(".{shop.name} h2 small, .score.{shop.name} strong")).join(": ")
}

test "the bar opens on the herd that the saddlers have begun, and the older one is still judged" {
  set_time_limit(8m)
  tab = open_workshop()
  expect World(1).workshop.ledger.entries[0].saddlers.finished == 45
  expect read_score(tab, :painter) == "Nursery: 6 washes"
  expect read_score(tab, :saddlers) == "Nursery: 0 tea breaks"
  expect tab.attribute(css(".saddlers progress"), "value") == "11"
  tab.click("Gallop")
  expect becomes_true(
    30s,
    () => tab.has_text(css("body"), "Village fair saddled, with 1 tea break"),
  )
}

test "the bar moves on when the painter begins a herd, and a straggler doesn't bring it back" {
  set_time_limit(8m)
  tab = open_workshop()
  tab.click("Plans")
  enter_plan(tab, "44444/44400")
  tab.click("Close")
  tab.click("Walk")
  wait(20s)
  expect read_score(tab, :painter) == "Nursery: 8 washes"
  wait(7s)
  expect read_score(tab, :painter) == "Restless circus: 0 washes"
  expect tab.texts(css(".painter p small")) == ["rosette for 14 or fewer"]
  wait(29s)
  expect read_score(tab, :painter) == "Restless circus: 6 washes"
  expect tab.texts(css(".washes")) == ["23 washes"]
  wait(14s)
  expect read_score(tab, :painter) == "Restless circus: 7 washes"
  expect tab.texts(css(".washes")) == ["25 washes"]

  message = "Nursery painted, with 11 washes. A rosette! That earns 3 stalls."
  expect becomes_true(5s, () => tab.has_text(css("body"), message))
  expect tab.texts(css(".painter h2 small")) == ["Restless circus"]
}
