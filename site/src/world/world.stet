// The workshop's rules, and all that moves to show them.
import ../rules/bank { Reason, Shop }
import ../rules/horse { Horse }
import ../rules/ledger { Verdict }
import ../rules/promises { stops_in }
import ../rules/workshop { Refusal, Workshop }
import ./apprentice { Apprentice }
import ./bunting { Bunting }
import ./cat { Cat }
import ./crew { Crew }
import ./spills { Spills }
import ./troop { Troop }

const beat_seconds: F32 = 0.55

// `choices` has the latest horse that each bank let go, and why. `cheers` has the seconds since
// each shop last won a rosette, and `since_win` those since the commission was won.
pub type World {
  pub workshop: Workshop,
  pub readonly troop: Troop = Troop(),
  pub readonly spills: Spills = Spills(),
  pub readonly bunting: Bunting = Bunting(),
  pub readonly crew: Crew = Crew(),
  pub readonly apprentice: Apprentice = Apprentice(),
  pub readonly cat: Cat = Cat(),
  pub readonly choices: Map<Shop, (Reason, Horse)> = Map(),
  pub readonly cheers: Map<Shop, F32> = Map(),
  pub readonly since_win: F32? = none,
  seconds: F64 = 0.0,
  since_beat: F32 = 0,
}

// The day's work has already begun, so that the first picture has horses from end to end.
pub fn World.new(seed: Int) -> World {
  var world = World { workshop: Workshop(seed) }
  while world.workshop.line.shipped < 16 { world.step(0.2) }
  world.seconds = 0.0
  world
}

// A workshop that has yet to carve a horse, with a clean floor.
pub fn World.of(take workshop: Workshop) -> World { World { workshop } }

// The time for animations. It starts again each hour, since an F32 would grow too coarse.
pub fn World.time(self) -> F32 { F32(@seconds % 3600.0) }

// Sets a horse rocking. If it's in a lane, the nudge passes up to the front horse and hurries it.
pub fn World.nudge(edit self, serial: Int) -> ignorable Refusal? {
  @troop.rock(serial)
  for shop in Shop.all {
    lanes = @workshop.line.bank(shop).lanes
    lane = lanes.find_where(lane => lane.horses.any(horse => horse.serial == serial)) else continue
    if @workshop.hurry(shop, lane) is some(refusal) { return refusal }
  }

  @troop.follow(@workshop.line)
  none
}

// Returns a verdict for each herd that a shop has just finished.
pub fn World.step(edit self, seconds: F32) -> ignorable List<Verdict> {
  // Paint is flung once for each wash, in the color that was rinsed out, and at no other time.
  claim if succeeds {
    Spills.fling.calls.size == @workshop.line.painter.washes - old @workshop.line.painter.washes
  }

  claim before Spills.fling(_, color) { color == old @workshop.line.painter.gun }

  @seconds += F64(seconds)
  @since_beat += seconds

  // A beat waits for a horse that has a long way to come, so that no shop works on thin air.
  verdicts = if @since_beat >= beat_seconds and @troop.is_ready() { @beat() } else { [] }
  @troop.step(seconds)
  @crew.step(@workshop.line, @troop, seconds)
  @apprentice.step(edit @spills, seconds)
  @spills.step(seconds)
  @cat.step(@spills, seconds)
  @bunting.step(seconds)
  for _, edit age in @cheers { age += seconds }
  if @workshop.outcome()?.is_win() == true { @since_win = (@since_win else 0) + seconds }
  verdicts
}

fn World.beat(edit self) -> List<Verdict> {
  spec gun = old @workshop.line.painter.gun
  spec washes = old @workshop.line.painter.washes
  claim if succeeds {
    Spills.fling.calls.size == @workshop.line.painter.washes - washes
  }

  claim before Spills.fling(_, color) { color == gun }
  claim @spills.splashes.size
    == old @spills.splashes.size + 7 * (@workshop.line.painter.washes - washes)

  @since_beat = 0
  news = @workshop.beat()
  proof promises.stops_are_work(news.events, :painter)
  for at, event in news.events {
    invariant Spills.fling.calls.size == stops_in(news.events[..at], :painter)
    invariant @spills.splashes.size
      == old @spills.splashes.size + 7 * stops_in(news.events[..at], :painter)

    match event {
      :released(shop, _, reason, horse) => @choices[shop] = (reason, horse)
      :washed(rinsed, _) => @spills.fling(rinsed)
      :painted(horse) => if horse.coat is some(color) { @bunting.hoist(color) }
      :stopped_for_tea(_) | :saddled(_) => {}
    }
  }

  for verdict in news.verdicts {
    if verdict.tally.has_rosette() { @cheers[verdict.shop] = 0 }
  }

  @troop.follow(@workshop.line)
  news.verdicts
}
