import ./helpers { planned, run_out, tried }

// Runs until both shops have finished this many herds.
fn finish_herds(edit workshop: Workshop, herds: Int) {
  while workshop.ledger.entries.count(entry => entry.saddlers.is_done()) < herds {
    _ = workshop.beat()
  }
}

// Runs until the carver has begun on the last of these herds.
fn carve_herds(edit workshop: Workshop, breeds: [Breed]) {
  for breed in breeds {
    workshop.order_next(breed)
    herds = workshop.ledger.entries.size
    while workshop.ledger.entries.size == herds { _ = workshop.beat() }
  }
}

fn washes_with(lanes: Int, stalls: Stalls) -> Int {
  var workshop = Workshop(1)
  expect workshop.resize(:saddlers, 1, 0) is none
  for lane in reverse 0..5 {
    expect workshop.resize(:painter, lane, if lane < lanes { stalls } else { 0 }) is none
  }

  finish_herds(edit workshop, 12)
  workshop.ledger.entries[..12].sum(entry => entry.painter.stops)
}

test "in a small bank, more lanes save washes, and so do longer ones" {
  expect washes_with(2, 5) > washes_with(3, 5) > washes_with(4, 5)
  expect washes_with(3, 3) > washes_with(3, 5) > washes_with(3, 8)
}

// Earns all the timber, rebuilds the painter's bank, and returns the entries of the next 120 herds.
fn season_with(lanes: Int, stalls: Stalls) -> List<ledger.Entry> {
  var workshop = Workshop(1)
  while workshop.timber < 60 { _ = workshop.beat() }
  for lane in 0..5 {
    expect workshop.resize(:painter, lane, if lane < lanes { stalls } else { 0 }) is none
  }

  first = workshop.ledger.entries.size
  while workshop.ledger.entries.size < first + 124 { _ = workshop.beat() }
  season = workshop.ledger.entries[first..first + 120]
  expect season.all(entry => entry.painter.is_done() and entry.saddlers.is_done())
  season
}

fn cost(season: [ledger.Entry], breed: Breed, shop: Shop = :painter) -> Int {
  season.filter(entry => entry.breed == breed).sum(entry => entry.tally(shop).stops)
}

test "the largest bank costs the fair and the nursery more washes than four lanes of six" {
  (largest, middling) = (season_with(5, 8), season_with(4, 6))
  expect cost(largest, :fair) > cost(middling, :fair)
  expect cost(largest, :nursery) > cost(middling, :nursery)
}

test "the rainbow does better in many lanes, and the circus in a few long ones" {
  (many, long) = (season_with(5, 5), season_with(3, 8))
  expect cost(many, :rainbow) < cost(long, :rainbow)
  expect cost(many, :circus) > cost(long, :circus)
}

test "the royal parade is the hardest on the saddlers" {
  season = season_with(4, 6)
  expect Breed.all.max_by(breed => cost(season, breed, :saddlers)) == :royal
}

test "a single lane saves no washes, however long it is" {
  expect season_with(1, 8).all(entry => entry.painter.stops == entry.unsorted_washes)
}

test "a herd's unsorted washes are what it costs in a workshop that doesn't sort" (
  seed: u8,
  breeds: [Breed; 4],
) {
  var sorting = Workshop(seed), single = Workshop(seed)
  for lane in [1, 3] { expect single.resize(:painter, lane, 0) is none }
  carve_herds(edit sorting, breeds)
  carve_herds(edit single, breeds)
  finish_herds(edit single, 4)
  expect sorting.ledger.entries[..4].map(entry => entry.unsorted_washes)
    == single.ledger.entries[..4].map(entry => entry.painter.stops)
}

test "building takes timber, and taking down gives it back" {
  var workshop = Workshop(1)
  expect workshop.spare_timber() == 12
  expect workshop.resize(:painter, 0, 8) is none
  expect workshop.resize(:saddlers, 0, 5) == :no_timber
  expect workshop.resize(:saddlers, 1, 0) is none
  expect workshop.resize(:saddlers, 2, 0) == :last_stall
  expect workshop.spare_timber() == 7
}

test "every wash and every tea is in the ledger" (seed: u8) {
  var workshop = Workshop(seed)
  finish_herds(edit workshop, 5)
  expect workshop.ledger.entries.sum(entry => entry.painter.stops) == workshop.line.painter.washes
  expect workshop.ledger.entries.sum(entry => entry.saddlers.stops) == workshop.line.saddlers.teas
}

type Move = resize(Shop, LaneId, Stalls) | rebuild(Plan) | hurry(Shop, LaneId) | order(Breed)

fn meddle(edit workshop: Workshop, move: Move) {
  match move {
    :resize(shop, lane, stalls) => _ = workshop.resize(shop, lane, stalls)
    :rebuild(plan) => _ = workshop.rebuild(plan)
    :hurry(shop, lane) => workshop.hurry(shop, lane)
    :order(breed) => workshop.order_next(breed)
  }
}

test "however it's played, no horse is finished twice, and each herd is charged for its own stops" (
  seed: u8,
  moves: List<Move>,
) {
  var workshop = Workshop(seed), events = List<Event>(), verdicts = 0
  for beat in 0..900 {
    if beat % 10 == 0 and not moves.is_empty() {
      meddle(edit workshop, moves[beat / 10 % moves.size])
    }

    news = workshop.beat()
    events.extend(news.events)
    verdicts += news.verdicts.size
  }

  // The stops are worked out afresh, from just the order that the horses were finished in.
  painted = events.filter_map(event => if event is :painted(horse) { some(horse) } else { none })
  saddled = events.filter_map(event => if event is :saddled(horse) { some(horse) } else { none })
  entries = workshop.ledger.entries
  var washes = List.filled(entries.size, 0), teas = List.filled(entries.size, 0), run = 0
  for k, horse in painted {
    if horse.ordered != (painted[..k].last()?.ordered else :cherry) { washes[horse.herd] += 1 }
  }

  for horse in saddled {
    run = if horse.tack == :elaborate { run + 1 } else { 0 }
    if run >= 3 and run % 2 == 1 { teas[horse.herd] += 1 }
  }

  for (shop, finished, stops) in [(Shop.painter, painted, washes), (Shop.saddlers, saddled, teas)] {
    expect Set.of(finished.map(horse => horse.serial)).size == finished.size
    for herd, entry in entries {
      expect entry.tally(shop).finished == finished.count(horse => horse.herd == herd)
      if entry.tally(shop).is_done() { expect entry.tally(shop).stops == stops[herd] }
    }
  }

  expect 0 < verdicts
    and verdicts == entries.sum(entry => Shop.all.count(shop => entry.tally(shop).is_done()))
}

test "however it's played, each shop is on every herd in turn, from when it first works on it" (
  seed: u8,
  is_roomy: Bool,
  moves: List<Move>,
) {
  var workshop = Workshop(seed), newest = [0, 0]
  for beat in 0..1500 {
    // Herds mingle most in big banks, which take all the timber.
    if is_roomy {
      _ = workshop.rebuild(Plan { painter: [8; 5], saddlers: [4; 5] })
    }

    if beat % 10 == 0 and not moves.is_empty() {
      meddle(edit workshop, moves[beat / 10 % moves.size])
    }

    for event in workshop.beat().events {
      (shop, herd) = match event {
        :washed(_, horse) | :painted(horse) => (Shop.painter, horse.herd)
        :stopped_for_tea(horse) | :saddled(horse) => (Shop.saddlers, horse.herd)
        :released(_, _, _, _) => continue
      }

      expect herd <= newest[Int(shop)] + 1
      newest[Int(shop)] = max(newest[Int(shop)], herd)
    }

    for shop in Shop.all { expect workshop.ledger.current(shop) == newest[Int(shop)] }
  }
}

test "a herd pays one stall to each shop, or three with a rosette" {
  var workshop = Workshop(1)
  finish_herds(edit workshop, 3)
  tallies = workshop.ledger.entries.flat_map(entry => [entry.painter, entry.saddlers])
  (done, rosettes) = (tallies.count(it => it.is_done()), tallies.count(it => it.has_rosette()))
  expect 0 < rosettes < done
  expect workshop.timber == 30 + done + 2 * rosettes
}

test "herds come in turn, from whichever was ordered" {
  var workshop = Workshop(1)
  workshop.order_next(:royal)
  finish_herds(edit workshop, 3)
  expect workshop.ledger.entries[..3].map(entry => entry.breed) == [:royal, :rainbow, :fair]
}

test "the pay stops at sixty stalls, and each verdict says what was really paid" {
  var workshop = Workshop(1), paid = 0
  while workshop.ledger.entries.size < 20 { paid += workshop.beat().verdicts.sum(it => it.pay) }
  expect (paid, workshop.timber) == (30, 60)
}

test "a rosette makes the next goal harder when the same herd is ordered twice running" {
  var workshop = Workshop(1)
  carve_herds(edit workshop, [:fair, :fair])
  finish_herds(edit workshop, 2)
  (first, second) = (workshop.ledger.entries[0].painter, workshop.ledger.entries[1].painter)
  expect first.has_rosette()
  expect (first.goal, second.goal) == (8, 7)
}

test "whatever is ordered, each rosette takes one off the goals of that breed's later herds" (
  seed: u8,
  breeds: [Breed; 2],
  choices: [Bool; 8],
) {
  var workshop = Workshop(seed)
  while workshop.ledger.entries.size < 8 {
    earlier = copy workshop.ledger.entries
    workshop.order_next(breeds[Int(choices[earlier.size])])
    _ = workshop.beat()

    entries = workshop.ledger.entries
    for herd, entry in entries {
      for (shop, first_goal) in [
        (Shop.painter, entry.breed.wash_goal),
        (Shop.saddlers, entry.breed.tea_goal),
      ] {
        won = entries[..herd].count(it => it.breed == entry.breed and it.tally(shop).has_rosette())
        tally = entry.tally(shop)
        expect tally.goal
          == if tally.is_done() { earlier[herd].tally(shop).goal } else { max(first_goal - won, 0) }
      }
    }
  }
}

// ## Commissions

fn score(commission: Commission, plan: Str) -> (Int, Int, Bool) {
  attempt = tried(commission, plan)
  (attempt.washes, attempt.teas, attempt.is_win())
}

test score {
  :fair, "00100/00100"    => (34, 6, false)
  :fair, "44400/11000"    => (9, 5, false)
  :fair, "33200/33000"    => (10, 0, true)
  :fair, "33300/22000"    => (9, 1, true)
  :fair, "22220/33000"    => (9, 0, true)
  :fair, "33300/21110"    => (9, 0, true)
  :strays, "44400/22000"  => (11, 0, true)
  :royal, "66600/44400"   => (6, 0, true)
  :circus, "44400/33300"  => (14, 0, true)
  :rainbow, "44444/22220" => (13, 0, true)
  :nursery, "43330/22200" => (10, 0, true)
}

test "no horse comes until a commission is started, and in the end all are paraded or shipped" {
  var workshop = Workshop.take_on(:fair)
  for _ in 0..500 { expect workshop.beat().events.is_empty() }
  expect workshop.line == Line() and workshop.spare_timber() == 12
  attempt = run_out(edit workshop)
  expect (attempt.missed_by(:painter), attempt.missed_by(:saddlers)) == (24, 5)
  expect (workshop.line.parade.size, workshop.line.shipped, workshop.line.received) == (40, 8, 48)
}

test "a commission is built within its timber, and not at all once it has started" {
  var workshop = planned(:fair, "33200/33000")
  expect workshop.resize(:painter, 4, 1) == :no_timber
  workshop.start()
  expect workshop.resize(:painter, 0, 2) == :started and workshop.hurry(:painter, 0) == :started
}

test "whatever the banks, a commission ends with each horse painted and saddled once, and no pay" (
  commission: Commission,
  moves: List<Move>,
) {
  var workshop = Workshop.take_on(commission), events = List<Event>()
  for move in moves { meddle(edit workshop, move) }
  workshop.start()
  for _ in 0..600 {
    news = workshop.beat()
    events.extend(news.events)
    expect news.verdicts.is_empty()
  }

  painted = events.filter_map(event => if event is :painted(horse) { some(horse) } else { none })
  saddled = events.filter_map(event => if event is :saddled(horse) { some(horse) } else { none })
  for finished in [painted, saddled] {
    expect finished
        .sorted_by(horse => horse.serial)
        .map(horse => (horse.serial, horse.coat, horse.tack))
      == commission.horses().map(horse => (horse.serial, some(horse.ordered), horse.tack))
  }

  attempt = workshop.outcome() else panic("it didn't end")
  expect attempt.washes == events.count(event => event is :washed(_, _))
  expect attempt.teas == events.count(event => event is :stopped_for_tea(_))
  expect workshop.timber == commission.timber
  expect workshop.ledger.entries.map(entry => (entry.painter.goal, entry.saddlers.goal))
    == [(commission.most_washes, commission.most_teas)]
}

test "the same banks give the same result, however they were built and whatever is tried mid-run" (
  commission: Commission,
  moves: List<Move>,
  stop: u8,
) {
  var first = Workshop.take_on(commission)
  for move in moves {
    meddle(edit first, move)
    _ = first.beat()
  }

  first.start()
  for _ in 0..stop { _ = first.beat() }
  var second = first.again() else panic("it's a commission")
  expect second.plan() == first.plan() and second.line.received == 0
  for move in moves {
    meddle(edit first, move)
    _ = first.beat()
  }

  expect run_out(edit first) == run_out(edit second)
}

// ## Whole plans

// Village fair has timber for 14 stalls, and these banks use 13.
fn rebuilt_fair(painter: [Stalls; 5], saddlers: [Stalls; 5]) -> Refusal? {
  before = planned(:fair, "33330/10000")
  var workshop = copy before
  refusal = workshop.rebuild(Plan { painter, saddlers })
  expect workshop.plan() == if refusal is none { Plan { painter, saddlers } } else { before.plan() }
  refusal
}

test rebuilt_fair {
  [3, 3, 3, 3, 0], [1, 0, 0, 0, 0] => none
  [1, 1, 0, 0, 0], [4, 4, 4, 0, 0] => none
  [3, 3, 3, 3, 1], [0, 0, 0, 0, 1] => none
  [3, 3, 3, 3, 1], [0, 0, 0, 0, 2] => some(:no_timber)
  [8, 8, 8, 8, 8], [8, 8, 8, 8, 8] => some(:no_timber)
  [2, 2, 0, 0, 0], [0, 0, 0, 0, 0] => some(:last_stall)
  [0, 0, 0, 0, 0], [2, 2, 0, 0, 0] => some(:last_stall)
}

test "a started commission takes no plan" (plan: Plan) {
  var workshop = planned(:fair, "33200/33000")
  workshop.start()
  expect workshop.rebuild(plan) == :started
}

// Takes each bank down to one stall, in a lane that the plan has, and then builds the lanes up.
fn build_by_hand(edit workshop: Workshop, plan: Plan) {
  banks = [(Shop.painter, plan.painter), (Shop.saddlers, plan.saddlers)]
  for (shop, lengths) in banks {
    kept = lengths.find_where(stalls => stalls > 0) else panic("the bank has no stall")
    for lane in 0..5 { _ = workshop.resize(shop, lane, 0) }
    expect workshop.resize(shop, kept, 1) is none
    for lane in 0..5 {
      expect workshop.resize(shop, lane, Int(lane == kept)) is none
    }
  }

  for (shop, lengths) in banks {
    for lane in 0..5 { expect workshop.resize(shop, lane, lengths[lane]) is none }
  }
}

test "in the middle of a day, a whole plan plays just as the same banks built by hand" (
  seed: u8,
  beats: u8,
  plan: Plan,
) {
  var typed = Workshop(seed)
  for _ in 0..Int(beats) * 8 { _ = typed.beat() }
  var by_hand = copy typed
  if typed.rebuild(plan) is none { build_by_hand(edit by_hand, plan) }
  for _ in 0..200 {
    expect typed.line == by_hand.line
    expect typed.beat() == by_hand.beat()
  }
}
