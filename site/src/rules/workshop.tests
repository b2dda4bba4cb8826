// Runs until both shops have finished this many herds.
fn finish_herds(edit workshop: Workshop, herds: Int) {
  while workshop.ledger.entries.count(entry => entry.saddlers.is_done()) < herds {
    _ = workshop.beat()
  }
}

fn washes_with(lanes: Int, stalls: Stalls) -> Int {
  var workshop = Workshop(1)
  expect workshop.resize(:saddlers, 1, 0) is none
  for lane in reverse 0..5 {
    expect workshop.resize(:painter, lane, if lane < lanes { stalls } else { 0 }) is none
  }

  finish_herds(edit workshop, 12)
  workshop.ledger.entries[..12].sum(entry => entry.painter.stops)
}

test "more lanes save washes, and so do longer ones" {
  expect washes_with(2, 5) > washes_with(3, 5) > washes_with(4, 5)
  expect washes_with(3, 3) > washes_with(3, 5) > washes_with(3, 8)
}

test "building takes timber, and taking down gives it back" {
  var workshop = Workshop(1)
  expect workshop.spare_timber() == 12
  expect workshop.resize(:painter, 0, 8) is none
  expect workshop.resize(:saddlers, 0, 5) == :no_timber
  expect workshop.resize(:saddlers, 1, 0) is none
  expect workshop.resize(:saddlers, 2, 0) == :last_stall
  expect workshop.spare_timber() == 7
}

test "every wash and every tea is in the ledger" (seed: u8) {
  var workshop = Workshop(seed)
  finish_herds(edit workshop, 5)
  expect workshop.ledger.entries.sum(entry => entry.painter.stops) == workshop.line.painter.washes
  expect workshop.ledger.entries.sum(entry => entry.saddlers.stops) == workshop.line.saddlers.teas
}

test "a herd pays one stall to each shop, or three with a rosette" {
  var workshop = Workshop(1)
  finish_herds(edit workshop, 3)
  tallies = workshop.ledger.entries.flat_map(entry => [entry.painter, entry.saddlers])
  (done, rosettes) = (tallies.count(it => it.is_done()), tallies.count(it => it.has_rosette()))
  expect 0 < rosettes < done
  expect workshop.timber == 30 + done + 2 * rosettes
}

test "herds come in turn, from whichever was ordered" {
  var workshop = Workshop(1)
  workshop.order_next(:royal)
  finish_herds(edit workshop, 3)
  expect workshop.ledger.entries[..3].map(entry => entry.breed) == [:royal, :rainbow, :fair]
}

test "the pay stops at sixty stalls, and each verdict says what was really paid" {
  var workshop = Workshop(1), paid = 0
  while workshop.ledger.entries.size < 20 { paid += workshop.beat().verdicts.sum(it => it.pay) }
  expect (paid, workshop.timber) == (30, 60)
}
