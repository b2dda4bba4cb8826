import ./helpers { bare }
import ./horse { Patience, Tack }

type Step = carve(Color, Tack, Patience) | resize(Shop, LaneId, Stalls) | hurry(Shop, LaneId)

// A line, with a record of all that has happened on it.
type Trial { line: Line = Line(), events: List<Event> = [] }

fn Trial.carve(edit self, color: Color, tack: Tack, patience: Patience = 12) {
  var beats = 0
  while not @line.wants_horse() {
    @events.append(@line.beat())
    beats += 1
    expect beats < 500  // The line never jams.
  }

  @line.receive(bare(@line.received, color, tack, patience))
}

// Takes the steps several times over, so that the line fills from end to end.
fn trial_of(steps: [Step]) -> Trial {
  var trial = Trial {}
  for _ in 0..6 {
    for step in steps {
      match step {
        :carve(color, tack, patience) => for _ in 0..2 { trial.carve(color, tack, patience) }
        :resize(shop, lane, stalls) => _ = trial.line.resize(shop, lane, stalls)
        :hurry(shop, lane) => trial.line.hurry(shop, lane)
      }
    }
  }

  trial
}

fn Trial.saddled(self) -> List<Int> {
  @events.filter_map(event => if event is :saddled(horse) { some(horse.serial) } else { none })
}

test "every horse is finished exactly once, however the banks are rebuilt" (steps: List<Step>) {
  var trial = trial_of(steps)
  carved = trial.line.received

  // A bank holds some stock, so other horses have to come and push the last ones through.
  for k in 0..400 { trial.carve(Color.all[k % 6], Tack.all[k % 2]) }

  expect trial.saddled().filter(serial => serial < carved).sorted()
    == List.filled_by(carved, k => k)
}

test "the washes are just the changes in the painted colors" (steps: List<Step>) {
  var trial = trial_of(steps)
  while trial.line.painter.stage is :washing(_, _) { trial.events.append(trial.line.beat()) }

  var last: Color? = :cherry, changes = 0
  for event in trial.events {
    :painted(horse) = event else continue
    if horse.coat != last { changes += 1 }
    last = horse.coat
  }

  expect trial.line.painter.washes == changes
  expect trial.events.count(event => event is :washed(_, _)) == changes
}

test "the saddlers never do three elaborate horses without tea" (steps: List<Step>) {
  var in_a_row = 0
  for event in trial_of(steps).events {
    if event is :stopped_for_tea(_) { in_a_row = 0 }
    if event is :saddled(horse) {
      in_a_row = if horse.tack == :elaborate { in_a_row + 1 } else { 0 }
    }

    expect in_a_row <= 2
  }
}

// Where this shop's bank has the horse, as a lane's horses and its position among them.
fn find_in_bank(line: Line, shop: Shop, horse: Horse) -> (List<Horse>, Int)? {
  lane = try line.bank(shop).lanes.first_where(lane => lane.horses.has(horse))
  (lane.horses, try lane.horses.find(horse))
}

fn is_alike(shop: Shop, horse: Horse, other: Horse?) -> Bool {
  if shop == :painter { other?.ordered == horse.ordered } else { other?.tack == horse.tack }
}

test "a gate opens to a dry horse if the bank is short or it lengthens a run, and only then" (
  steps: List<Step>,
  shop: Shop,
) {
  var line = trial_of(steps).line
  for _ in 0..12 {
    horse = copy line.waiting_for(shop).first() else return
    is_dry = shop == :painter or line.drying.size == 12
    _ = line.beat()

    bank = line.bank(shop)
    if find_in_bank(line, shop, horse) is some((lane, position)) {
      was_short = (bank.held() - 1) * 3 < bank.stalls() * 2
      expect is_dry and (was_short or is_alike(shop, horse, lane[..position].last()))
    } else if is_dry {
      is_short = bank.held() * 3 < bank.stalls() * 2
      expect not bank.lanes.any(
        lane => lane.has_room() and (is_short or is_alike(shop, horse, lane.horses.last()))
      )
    }
  }
}

// Sends through two colors turn about, of which one is elaborate, and counts the washes and teas.
fn cost_with(painter_lanes: Int, saddlers_lanes: Int) -> (Int, Int) {
  var trial = Trial {}
  for lane in 0..painter_lanes { _ = trial.line.resize(:painter, lane, 8) }
  for lane in 0..saddlers_lanes { _ = trial.line.resize(:saddlers, lane, 8) }
  for _ in 0..200 {
    trial.carve(:fern, :plain)
    trial.carve(:plum, :elaborate)
  }

  (trial.line.painter.washes, trial.line.saddlers.teas)
}

test "the painter's bank saves washes but costs teas, which the saddlers' bank saves again" {
  (none_built, first_built, both_built) = (cost_with(0, 0), cost_with(3, 0), cost_with(3, 3))
  expect none_built.0 > 390 and none_built.1 == 0
  expect first_built.0 < 50 and first_built.1 > 60
  expect both_built.0 < 50 and both_built.1 < 10
}

test "a closed line empties, with every horse finished exactly once" (steps: List<Step>) {
  var trial = trial_of(steps), beats = 0
  trial.line.close()
  while trial.line.paraded() < trial.line.received {
    trial.events.append(trial.line.beat())
    beats += 1
    expect beats < 1000
  }

  expect trial.saddled().sorted() == List.filled_by(trial.line.received, k => k)
  expect trial.line.beat().is_empty()
}

test "the track passes horses on once the last is on it, and the bank once the track is empty" {
  var trial = Trial {}
  expect trial.line.resize(:saddlers, 2, 8)
  for _ in 0..3 { trial.carve(:cherry, :plain) }
  var open = copy trial.line, line = copy trial.line
  for _ in 0..50 { _ = open.beat() }
  expect open.drying.size == 3

  // These are the horses on the track, in the bank and at the bench, after each beat.
  line.close()
  while line.drying.size < 3 { _ = line.beat() }
  for expected in [(2, 1, 0), (1, 2, 0), (0, 3, 0), (0, 2, 1)] {
    _ = line.beat()
    expect (line.drying.size, line.saddlers_bank.held(), Int(line.saddlers.horse is not none))
      == expected
  }
}
