import ./horse { Color }

fn of_herd(herd: Int, color: Color = :cherry) -> Horse { Horse(0, herd, color, :plain, 9) }

// Paints a village fair with this many washes, and returns the verdicts.
fn paint_herd(edit ledger: Ledger, washes: Int) -> List<Verdict> {
  horse = of_herd(ledger.entries.size)
  ledger.open(:fair, [])
  events = List.filled(washes, Event.washed(:fern, horse)) + List.filled(48, Event.painted(horse))
  events.filter_map(event => ledger.record(event))
}

test "a rosette is won at the goal but not over it, and makes the next goal harder" {
  var ledger = Ledger()
  expect paint_herd(edit ledger, 9).map(verdict => verdict.tally.has_rosette()) == [false]
  expect paint_herd(edit ledger, 8).map(verdict => verdict.tally.has_rosette()) == [true]
  expect paint_herd(edit ledger, 8).map(verdict => verdict.tally.has_rosette()) == [false]
  expect ledger.entries.map(entry => entry.painter.goal) == [8, 8, 7]
  expect (ledger.rosettes(:painter), ledger.rosettes(:saddlers)) == (1, 0)
}

test "a rosette makes only that shop's goal for that breed harder, and never impossible" {
  var ledger = Ledger()
  for herd in 0..5 {
    ledger.open(:royal, [])
    for _ in 0..48 { _ = ledger.record(:saddled(of_herd(herd))) }
  }

  ledger.open(:fair, [])
  expect ledger.entries.map(entry => entry.saddlers.goal) == [3, 2, 1, 0, 0, 1]
  expect ledger.entries.map(entry => entry.painter.goal) == [6, 6, 6, 6, 6, 8]
}

test "each shop's current herd is the newest that it has stopped for or finished a horse of" {
  var ledger = Ledger()
  _ = paint_herd(edit ledger, 0)
  ledger.open(:royal, [])
  ledger.open(:circus, [])
  for (event, herds) in [
    (Event.released(:painter, 0, :switched, of_herd(1)), (0, 0)),
    (:washed(:fern, of_herd(1)), (1, 0)),
    (:painted(of_herd(2)), (2, 0)),
    (:painted(of_herd(1)), (2, 0)),
    (:saddled(of_herd(1)), (2, 1)),
    (:stopped_for_tea(of_herd(2)), (2, 2)),
    (:stopped_for_tea(of_herd(0)), (2, 2)),
  ] {
    _ = ledger.record(event)
    expect (ledger.current(:painter), ledger.current(:saddlers)) == herds
  }
}

test "a stop is charged to the right shop and herd" {
  var ledger = Ledger()
  ledger.open(:fair, [])
  ledger.open(:royal, [])
  _ = ledger.record(:washed(:fern, of_herd(1)))
  _ = ledger.record(:stopped_for_tea(of_herd(0)))
  expect ledger.entries.map(entry => (entry.painter.stops, entry.saddlers.stops))
    == [(0, 1), (1, 0)]
}

test "the unsorted washes are the changes of color as the herds were carved, from cherry" {
  var ledger = Ledger()
  ledger.open(:fair, [Color.fern, :fern, :plum, :fern, :fern].map(color => of_herd(0, color)))
  ledger.open(:fair, [Color.fern, :plum].map(color => of_herd(1, color)))
  ledger.open(:fair, [Color.fern, :plum].map(color => of_herd(2, color)))
  expect ledger.entries.map(entry => entry.unsorted_washes) == [3, 1, 2]
}
