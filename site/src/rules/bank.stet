// A bank of parallel lanes. It decides which lane an arriving horse joins, and which front horse
// leaves next.
//
// It sorts as a merge does. Each lane is kept as nearly as possible in the order of the color
// wheel, and the colors are called out in that order too, so the lanes' short runs join into long
// ones.
import ./horse { Horse, Kind }
import ./lane { Lane, Stalls }

pub const lane_count = 5

pub type LaneId = Int where 0 <= it < lane_count

const lane_ids: [LaneId; lane_count] = [0, 1, 2, 3, 4]

pub type Shop = painter | saddlers

// Why a horse was chosen: it had waited too long, it's what the shop wished for, or no front horse
// was and the bank had to switch.
pub type Reason = overdue | wished_for | switched

pub data Release { horse: Horse, lane: LaneId, reason: Reason }

pub type Bank { pub readonly shop: Shop, pub readonly lanes: [Lane; lane_count] }
  // There's always a way through.
  claim @stalls() >= 1
  // Once a front horse is overdue, at most four others leave before it.
  claim every lane in @lanes { lane.patience >= -4 }
  // That's so because overdue horses take turns, and there are only five lanes.
  claim every turns in 1..=4 { @overdue_by(turns) <= lane_count - turns }
  claim every method { @shop == old @shop }
  // Only the player builds.
  claim every method except [resize, rebuild] {
    every k in 0..lane_count { @lanes[k].stalls == old @lanes[k].stalls }
  }

// How many front horses have been passed over this often since they fell due.
spec fn Bank.overdue_by(self, turns: Int) -> Int { @lanes.count(lane => lane.patience <= -turns) }

// A new bank is a single lane down the middle.
pub fn Bank.new(shop: Shop) -> Bank {
  Bank { shop, lanes: [Lane(0), Lane(0), Lane(1), Lane(0), Lane(0)] }
}

// The same lanes, with no horses in them.
pub fn Bank.emptied(self) -> Bank {
  claim every k in 0..lane_count { result.lanes[k] == Lane(@lanes[k].stalls) }

  var lanes = copy @lanes
  for edit lane in lanes { lane = Lane(lane.stalls) }
  Bank { shop: @shop, lanes }
}

pub fn Bank.lengths(self) -> [Stalls; lane_count] {
  claim every k in 0..lane_count { result[k] == @lanes[k].stalls }

  [@lanes[0].stalls, @lanes[1].stalls, @lanes[2].stalls, @lanes[3].stalls, @lanes[4].stalls]
}

pub fn Bank.stalls(self) -> Int { @lanes.sum(lane => lane.stalls) }

pub fn Bank.held(self) -> Int { @lanes.sum(lane => lane.horses.size) }

pub spec fn Bank.copies_of(self, horse: Horse) -> Int {
  @lanes.sum(lane => horse.times_in(lane.horses))
}

// A bank does best when it's two thirds full. Any fuller and an arriving horse has little choice of
// lane, and any emptier and the shop has little choice of horse.
pub fn Bank.is_stocked(self) -> Bool { @held() * 3 >= @stalls() * 2 }

pub fn Bank.has_overdue(self) -> Bool { @lanes.any(lane => lane.is_overdue()) }

// Returns false rather than take down the bank's last stall.
pub fn Bank.resize(edit self, id: LaneId, stalls: Stalls) -> Bool {
  claim result == (old @stalls() - old @lanes[id].stalls + stalls >= 1)
  claim if result { @lanes[id].stalls == stalls } else { identical(self, old self) }
  claim every k in 0..lane_count { @lanes[k].horses == old @lanes[k].horses }
  claim every k in 0..lane_count { @lanes[k].patience == old @lanes[k].patience }
  claim every k in 0..lane_count { k == id or @lanes[k].stalls == old @lanes[k].stalls }

  if @stalls() - @lanes[id].stalls + stalls < 1 { return false }
  @lanes[id].resize(stalls)
  true
}

pub fn Bank.rebuild(edit self, lengths: [Stalls; lane_count]) {
  proved require lengths.sum() >= 1
  claim every k in 0..lane_count { @lanes[k].stalls == lengths[k] }
  claim every k in 0..lane_count { @lanes[k].horses == old @lanes[k].horses }
  claim every k in 0..lane_count { @lanes[k].patience == old @lanes[k].patience }

  for id in 0..lane_count { @lanes[id].resize(lengths[id]) }
}

pub fn Bank.hurry(edit self, id: LaneId) {
  claim every k in 0..lane_count { @lanes[k].horses == old @lanes[k].horses }

  // That lane's front horse is overdue, and keeps its turn if it already was. No other is affected.
  claim @lanes[id].patience == min(old @lanes[id].patience, 0)
  claim every k in 0..lane_count { k == id or @lanes[k].patience == old @lanes[k].patience }

  @lanes[id].hurry()
}

fn Bank.kind_of(self, horse: Horse) -> Kind {
  match @shop {
    :painter => :color(horse.ordered)
    :saddlers => :tack(horse.tack)
  }
}

// ## Joining

// Once it's stocked, a bank opens its gate only to a horse that lengthens a run.
pub fn Bank.wants(self, horse: Horse) -> Bool {
  not @is_stocked() or @lanes.any(lane => lane.has_room() and lane.ends_with(@kind_of(horse)))
}

// Returns false if no lane has room.
pub fn Bank.admit(edit self, horse: Horse) -> Bool {
  claim result == old @lanes.any(lane => lane.has_room())
  claim if not result { identical(self, old self) }
  claim @held() == old @held() + Int(result)

  // The horse is at the back of one lane that had room, and no other horse has moved.
  claim if result {
    any id in 0..lane_count {
      old @lanes[id].has_room() and every k in 0..lane_count {
        @lanes[k].horses
          == if k == id { old @lanes[k].horses + [horse] } else { old @lanes[k].horses }
      }
    }
  }

  claim every other: Horse {
    @copies_of(other) == (old self).copies_of(other) + Int(result and other.is_same(horse))
  }

  // An arrival never makes a front horse wait longer, and has all its patience if it's in front.
  claim every k in 0..lane_count {
    if old @lanes[k].horses.size > 0 {
      @lanes[k].patience == old @lanes[k].patience
    } else if @lanes[k].horses.size > 0 {
      @lanes[k].patience == horse.patience
    }
  }

  // No lane with room would have suited it better.
  claim every id in 0..lane_count {
    if @lanes[id].horses.size > old @lanes[id].horses.size {
      every lane in old @lanes {
        if lane.has_room() {
          rank(old @lanes[id], horse, @shop) <= rank(lane, horse, @shop)
        }
      }
    }
  }

  id = @best_lane(id => @lanes[id].has_room(), id => @welcome(@lanes[id], horse)) else return false
  @lanes[id].join(horse)
  true
}

// A horse's order of preference among lanes, where 0 is its first choice.
spec fn rank(lane: Lane, horse: Horse, shop: Shop) -> Int {
  last = lane.horses.last() else return 1
  match shop {
    :painter if last.ordered == horse.ordered => 0
    :painter => 1 + horse.steps_after(:color(last.ordered))
    :saddlers => if last.tack == horse.tack { 0 } else { 2 }
  }
}

// How good a place this lane is for the horse. Best is behind its own kind, next an empty lane, and
// then behind the kind that comes soonest before it on the wheel. More room breaks a tie.
fn Bank.welcome(self, lane: Lane, horse: Horse) -> Int {
  room = lane.stalls - lane.horses.size
  last = lane.horses.last() else return room - 10
  room - 20 * horse.steps_after(@kind_of(last))
}

// ## Leaving

// Lets one front horse go, unless the bank is empty.
pub fn Bank.release(edit self, wish: Kind) -> Release? {
  spec before = old @lanes
  claim (result is none) == before.all(lane => lane.horses.is_empty())
  claim if result is none { identical(self, old self) }
  claim @held() == old @held() - Int(result is not none)

  // The horse was at the front of its lane, and no other horse has moved.
  claim if result is some(gone) {
    before[gone.lane].horses == [gone.horse] + @lanes[gone.lane].horses
      and every k in 0..lane_count { k == gone.lane or @lanes[k].horses == before[k].horses }
  }

  claim if result is some(gone) {
    every other: Horse {
      @copies_of(other) == (old self).copies_of(other) - Int(other.is_same(gone.horse))
    }
  }

  // Every other front horse loses a little patience, so none can be left waiting for ever.
  claim if result is some(gone) {
    every k in 0..lane_count {
      k == gone.lane or before[k].horses.is_empty() or @lanes[k].patience == before[k].patience - 1
    }
  }

  // The horse that steps up to the front has all its patience.
  claim if result is some(gone) and @lanes[gone.lane].horses.size > 0 {
    @lanes[gone.lane].patience == @lanes[gone.lane].horses[0].patience
  }

  // An overdue horse goes first, and otherwise the shop gets its wish whenever a front horse suits.
  claim if result is some(gone) {
    if before.any(lane => lane.is_overdue()) {
      before[gone.lane].is_overdue()
    } else if before.any(lane => lane.horses.size > 0 and lane.horses[0].is_of(wish)) {
      gone.horse.is_of(wish)
    } else {
      gone.reason == :switched
    }
  }

  // The reason, which the signs show, is the true one.
  claim if result is some(gone) { (old self).is_reason(gone.reason, gone.lane, wish) }

  (id, reason) = try @choose(wish)

  // Only one horse can have been passed over four times, and that's the one that goes.
  prove @overdue_by(4) <= 1
  prove every k in 0..lane_count { k == id or @lanes[k].patience > -4 }
  horse = @lanes[id].leave()
  for other in 0..lane_count {
    if other != id { @lanes[other].pass_over() }
  }

  // With this step, the bank's bound on waiting needs only a short search.
  prove every k in 0..lane_count {
    @lanes[k].patience >= (if k == id { 0 } else { before[k].patience - 1 })
  }

  Release { horse, lane: id, reason }
}

// Whether this is a true reason for letting that lane's front horse go.
pub spec fn Bank.is_reason(self, reason: Reason, id: LaneId, wish: Kind) -> Bool {
  horse = @lanes[id].horses.first() else return false
  match reason {
    :overdue => @lanes[id].patience <= 0 and every lane in @lanes {
      lane.horses.is_empty() or @lanes[id].patience <= lane.patience
    }
    :wished_for => horse.is_of(wish) and every lane in @lanes { not lane.is_overdue() }
    :switched => every lane in @lanes {
      if lane.horses.first() is some(front) {
        lane.patience > 0
          and not front.is_of(wish)
          and horse.steps_after(wish) <= front.steps_after(wish)
      }
    }
  }
}

fn Bank.choose(self, wish: Kind) -> (LaneId, Reason)? {
  if @least_patient(lane => lane.is_overdue()) is some(id) { return (id, :overdue) }
  if @least_patient(lane => lane.starts_with(wish)) is some(id) { return (id, :wished_for) }

  id = try @best_lane(
    id => not @lanes[id].horses.is_empty(),
    id => -@lanes[id].horses[0].steps_after(wish),
  )
  (id, :switched)
}

fn Bank.least_patient(self, is_fit: fn(Lane) -> Bool) -> LaneId? {
  @best_lane(id => is_fit(@lanes[id]), id => -@lanes[id].patience)
}

// The fit lane with the highest score, or the first of those that tie.
fn Bank.best_lane(self, is_fit: fn(LaneId) -> Bool, score: fn(LaneId) -> Int) -> LaneId? {
  lane_ids.filter(is_fit).max_by(score)
}
