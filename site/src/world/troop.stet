// The horses as they're seen. The rules move a horse in an instant, and its puppet trots after it.
import shading { Vec2, abs, saturate, sin, vec2 }
import ../rules/bank { LaneId, Shop }
import ../rules/horse { Horse }
import ../rules/line { Line }
import ./easing { ease }
import ./layout

// Where the rules have put a horse. Outside a bank it has no lane.
data Spot { horse: Horse, along: F32, lane: LaneId? = none, is_overdue: Bool = false }

// `goal`, `lead` and `along` are distances along the route. The lead heads for the goal, and the
// puppet eases after the lead. All follow the same law, so none can overtake the one in front.
// `grown`, `coated` and `saddled` go from 0 to 1 as it's carved, sprayed and saddled, and `stowed`
// does in its first second inside the wagon.
pub data Puppet {
  horse: Horse,
  goal: F32,
  lead: F32,
  along: F32,
  lane: LaneId = 2,
  is_overdue: Bool = false,
  facing: F32 = 1,
  swing: F32 = 0.3,
  grown: F32 = 0,
  coated: F32 = 0,
  saddled: F32 = 0,
  stowed: F32 = 0,
}

pub type Troop { pub readonly puppets: List<Puppet> = [] }
  // A horse stays in the picture until it's inside the wagon.
  claim every pub method {
    every was in old @puppets {
      layout.is_in_wagon(was.along) or @puppets.any(now => now.horse.serial == was.horse.serial)
    }
  }

pub fn Troop.new() -> Troop { Troop {} }

// Gives each horse on the line a puppet, and sends it to where the horse now is. The puppet of one
// that has been shipped trots on into the wagon.
pub fn Troop.follow(edit self, line: Line) {
  known = Map.of(@puppets, puppet => (puppet.horse.serial, puppet))
  on_line = spots(line).map(spot => {
    Spot { horse, along, lane, is_overdue } = spot
    puppet = known.get(horse.serial) else Puppet { horse, goal: along, lead: along, along }
    Puppet { ..puppet, horse, goal: along, lane: lane else puppet.lane, is_overdue }
  })

  var shipped = List<Puppet>()
  for puppet in @puppets {
    if puppet.can_go() or on_line.any(other => other.horse.serial == puppet.horse.serial) {
      continue
    }

    shipped.push(Puppet { ..puppet, goal: layout.wagon_door + layout.wagon_length / 2 })
  }

  @puppets = on_line + shipped
}

// A frame can hold several steps, so it stays in the wagon for longer than any frame lasts.
fn Puppet.can_go(self) -> Bool { layout.is_in_wagon(@along) and @stowed == 1 }

fn spots(line: Line) -> List<Spot> {
  var found = List<Spot>()
  for shop in Shop.all {
    for position, horse in line.waiting_for(shop) {
      found.push(Spot { horse, along: layout.before_gate(shop, position) })
    }

    for lane, held in line.bank(shop).lanes {
      for position, horse in held.horses {
        is_overdue = position == 0 and held.is_overdue()
        found.push(Spot { horse, along: layout.stall(shop, position), lane, is_overdue })
      }
    }

    if line.at_bench(shop) is some(horse) { found.push(Spot { horse, along: layout.bench(shop) }) }
  }

  for position, horse in line.parade {
    behind = F32(line.parade.size - position) + 0.5
    found.push(Spot { horse, along: layout.bench(:saddlers) + layout.spacing * behind })
  }

  found
}

// Whether the horses that the shops have called for have got there.
pub fn Troop.is_ready(self) -> Bool {
  Shop.all.all(shop => {
    @puppets.all(puppet => puppet.goal != layout.bench(shop) or puppet.goal - puppet.along < 0.3)
  })
}

pub fn Troop.rock(edit self, serial: Int) {
  for edit puppet in @puppets {
    if puppet.horse.serial == serial { puppet.swing = 0.45 }
  }
}

pub fn Troop.step(edit self, seconds: F32) {
  for edit puppet in @puppets { puppet.step(seconds) }
}

fn Puppet.step(edit self, seconds: F32) {
  speed = min(2.5 + (@goal - @lead) * 3.5, 12)
  @lead = min(@lead + speed * seconds, @goal)
  @along = ease(@along, @lead, 14 * seconds)
  @facing = ease(@facing, layout.heading(@along), 12 * seconds)

  // Moving sets it rocking, and so does impatience.
  @swing = max(ease(@swing, 0.025, 1.3 * seconds), min((@lead - @along) * 0.5, 0.2))
  if @is_overdue { @swing = max(@swing, 0.33) }

  @grown = saturate(@grown + 3 * seconds)
  if @horse.coat is not none { @coated = saturate(@coated + 2.2 * seconds) }
  if @horse.is_saddled { @saddled = saturate(@saddled + 2.5 * seconds) }
  if layout.is_in_wagon(@along) { @stowed = saturate(@stowed + seconds) }
}

// The point on the floor under its rockers.
pub fn Puppet.place(self) -> Vec2 { layout.place(@along, @lane) }

pub fn Puppet.middle(self) -> Vec2 { @place() - vec2(0, 0.55) }

// How far it's tipped, in radians. Neighbors are a little out of step, so waves run down the line.
pub fn Puppet.tilt(self, time: F32) -> F32 { @swing * sin(time * 7 + F32(@horse.serial % 9) * 0.7) }

// How far it has bounded off the floor.
pub fn Puppet.lift(self) -> F32 { min(@lead - @along, 0.7) * 0.35 * abs(sin(@along * 1.3)) }
