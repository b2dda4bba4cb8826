// The whole production line, which moves a beat at a time:
//
//     queue → painter's bank → painter → drying track → saddlers' bank → saddlers → parade
import ./bank { Bank, LaneId, Reason, Shop }
import ./horse { Color, Horse }
import ./lane { Stalls }
import ./painter { Painter }
import ./plan { Plan }
import ./promises { has_new_horse, is_fair, is_in_order, moves_on, release_in, work_in }
import ./saddlers { Saddlers }

pub const queue_length = 4
pub const drying_length = 12
pub const parade_length = 40

// What happened in a beat. A wash or a tea comes with the horse that caused it.
pub type Event =
  | released(shop: Shop, lane: LaneId, reason: Reason, horse: Horse)
  | washed(rinsed: Color, horse: Horse)
  | painted(Horse)
  | stopped_for_tea(Horse)
  | saddled(Horse)

// Each list has its front horse first. Horses are shipped off the far end of the parade. A line is
// closed once its last horse has come in, and then runs until it's empty.
pub type Line {
  pub readonly queue: List<Horse> = [],
  pub readonly painter_bank: Bank,
  pub readonly painter: Painter,
  pub readonly drying: List<Horse> = [],
  pub readonly saddlers_bank: Bank,
  pub readonly saddlers: Saddlers,
  pub readonly parade: List<Horse> = [],
  pub readonly received: Int = 0,
  pub readonly shipped: Int = 0,
  pub readonly is_closed: Bool = false,
}
  // As many horses have come in as are on the line or have been shipped.
  claim @received == @shipped + @on_the_line() and @shipped >= 0
  // Every horse that's past the painter wears its ordered color, and is saddled before it parades.
  claim every horse in @drying { is_painted(horse) }
  claim every lane in @saddlers_bank.lanes {
    every horse in lane.horses { is_painted(horse) }
  }
  claim if @saddlers.horse is some(horse) { is_painted(horse) }
  claim every horse in @parade { is_painted(horse) and horse.is_saddled }
  // The drying track and the parade never overflow, and each bank sorts for its own shop.
  claim @drying.size <= drying_length and @parade.size <= parade_length
  claim @painter_bank.shop == :painter and @saddlers_bank.shop == :saddlers
  // No horse is lost, copied or swapped for another. One leaves only off the far end of the parade.
  claim every method except [receive] {
    every horse: Horse {
      @copies_of(horse) + @shipped_since(old self, horse) == (old self).copies_of(horse)
    }
  }

spec fn is_painted(horse: Horse) -> Bool { horse.coat == horse.ordered }

spec fn Line.on_the_line(self) -> Int {
  in_shops = Int(@painter.horse is not none) + Int(@saddlers.horse is not none)
  @queue.size
    + @painter_bank.held()
    + @drying.size
    + @saddlers_bank.held()
    + @parade.size
    + in_shops
}

pub spec fn Line.copies_of(self, horse: Horse) -> Int {
  horse.times_in(@queue)
    + @painter_bank.copies_of(horse)
    + horse.times_at(@painter.horse)
    + horse.times_in(@drying)
    + @saddlers_bank.copies_of(horse)
    + horse.times_at(@saddlers.horse)
    + horse.times_in(@parade)
}

// This is 1 if the horse led the parade and has just been shipped, and otherwise 0.
pub spec fn Line.shipped_since(self, earlier: Line, horse: Horse) -> Int {
  if @shipped == earlier.shipped { 0 } else { horse.times_at(earlier.parade.first()) }
}

pub fn Line.new() -> Line {
  Line {
    painter_bank: Bank(:painter),
    painter: Painter(),
    saddlers_bank: Bank(:saddlers),
    saddlers: Saddlers(),
  }
}

// A new line with the same banks.
pub fn Line.emptied(self) -> Line {
  Line { ..Line(), painter_bank: @painter_bank.emptied(), saddlers_bank: @saddlers_bank.emptied() }
}

pub fn Line.bank(self, shop: Shop) -> read Bank {
  match shop {
    :painter => @painter_bank
    :saddlers => @saddlers_bank
  }
}

// The horses that are in line for the gate of this shop's bank.
pub fn Line.waiting_for(self, shop: Shop) -> [Horse] {
  if shop == :painter { @queue } else { @drying }
}

pub fn Line.at_bench(self, shop: Shop) -> Horse? {
  if shop == :painter { @painter.horse } else { @saddlers.horse }
}

pub fn Line.stalls(self) -> Int { @painter_bank.stalls() + @saddlers_bank.stalls() }

pub fn Line.paraded(self) -> Int { @shipped + @parade.size }

// Whether the last horse that will ever come has got as far as the drying track.
fn Line.is_all_painted(self) -> Bool {
  @is_closed and @queue.is_empty() and @painter_bank.held() == 0 and @painter.horse is none
}

// Whether the saddlers' bank has had every horse that it's going to get.
pub fn Line.is_all_dry(self) -> Bool { @is_all_painted() and @drying.is_empty() }

// ## What the player can do

pub fn Line.resize(edit self, shop: Shop, lane: LaneId, stalls: Stalls) -> Bool {
  claim promises.moves_no_horse(old self, self) and promises.keeps_patience(old self, self)

  match shop {
    :painter => @painter_bank.resize(lane, stalls)
    :saddlers => @saddlers_bank.resize(lane, stalls)
  }
}

// Returns false, and changes neither bank, if one of them would have no stall.
pub fn Line.rebuild(edit self, plan: Plan) -> Bool {
  claim promises.moves_no_horse(old self, self) and promises.keeps_patience(old self, self)

  if plan.painter.sum() < 1 or plan.saddlers.sum() < 1 { return false }
  @painter_bank.rebuild(plan.painter)
  @saddlers_bank.rebuild(plan.saddlers)
  true
}

pub fn Line.hurry(edit self, shop: Shop, lane: LaneId) {
  claim promises.moves_no_horse(old self, self)
    and promises.hurries_only(old self, self, shop, lane)

  match shop {
    :painter => @painter_bank.hurry(lane)
    :saddlers => @saddlers_bank.hurry(lane)
  }
}

// ## Running

pub fn Line.wants_horse(self) -> Bool { @queue.size < queue_length }

pub fn Line.receive(edit self, horse: Horse) {
  claim @queue == old @queue + [horse] and @received == old @received + 1
  claim identical(self, Line { ..old self, queue: @queue, received: @received })
  claim every other: Horse {
    @copies_of(other) == (old self).copies_of(other) + Int(other.is_same(horse))
  }

  @queue.push(horse)
  @received += 1
}

pub fn Line.close(edit self) {
  claim identical(self, Line { ..old self, is_closed: true })

  @is_closed = true
}

// The far end moves first, which makes room for the horses behind.
pub fn Line.beat(edit self) -> List<Event> {
  claim @painter.washes == old @painter.washes + Int(@painter.gun != old @painter.gun)
  claim promises.keeps_lane_order(old self, self, result, :painter)
  claim promises.keeps_lane_order(old self, self, result, :saddlers)
  claim promises.spends_patience(old self, self, result, :painter)
  claim promises.spends_patience(old self, self, result, :saddlers)
  claim promises.reports_release(old self, self, result, :painter)
  claim promises.reports_release(old self, self, result, :saddlers)
  claim promises.continues_color(old self, self)
  claim promises.feeds_shops(old self, self)
  claim promises.counts_washes(old self, self, result)
  claim promises.counts_teas(old self, self, result)
  claim if promises.has_work(old self) { moves_on(old self, self) }

  var events = List<Event>()
  @run_saddlers(edit events)
  @feed_saddlers(edit events)
  @fill_saddlers_bank()
  @run_painter(edit events)
  @feed_painter(edit events)
  @fill_painter_bank()
  events
}

// ## The parts of a beat
//
// Each claims that it moves the line on, or else why it couldn't. Those excuses can't all be true
// at once, which is why the line never jams.

fn Line.fill_painter_bank(edit self) {
  claim is_in_order(old @painter_bank, @painter_bank, none, (old @queue).first())
  claim is_fair(old @painter_bank, @painter_bank, none)
  claim moves_on(old self, self)
    or (identical(self, old self) and (@queue.is_empty() or @painter_bank.held() > 0))

  if @queue.is_empty() or not @painter_bank.wants(@queue[0]) { return }
  if @painter_bank.admit(@queue[0]) { _ = @queue.remove(0) }
}

// The painter's bank wishes for the color that's in the gun.
fn Line.feed_painter(edit self, edit events: List<Event>) {
  proved require release_in(events, :painter) is none and not has_new_horse(self, :painter)
  claim is_in_order(old @painter_bank, @painter_bank, release_in(events, :painter), none)
  claim is_fair(old @painter_bank, @painter_bank, release_in(events, :painter))
  claim promises.reports_release(old self, self, events, :painter)
  claim moves_on(old self, self)
    or (identical(self, old self) and (@painter.horse is not none or @painter_bank.held() == 0))
  claim release_in(events, :saddlers) == release_in(old events, :saddlers)
  claim every shop: Shop { work_in(events, shop) == work_in(old events, shop) }

  spec fronts = old @painter_bank.lanes.filter(lane => lane.horses.size > 0)
  spec can_continue = fronts.any(lane => lane.horses[0].ordered == old @painter.gun)
  claim if old @painter.horse is none and can_continue and fronts.all(lane => lane.patience > 0) {
    @painter.horse is some(horse) and horse.ordered == @painter.gun
  }

  if @painter.horse is not none { return }
  gone = @painter_bank.release(:color(@painter.gun)) else return
  @painter.receive(gone.horse)
  events.push(:released(:painter, gone.lane, gone.reason, gone.horse))
}

fn Line.run_painter(edit self, edit events: List<Event>) {
  proved require work_in(events, :painter).is_empty()
  claim not has_new_horse(self, :painter)
  claim promises.counts_washes(old self, self, events)
  claim moves_on(old self, self)
    or (identical(self, old self) and (@painter.horse is none or @drying.size == drying_length))
  claim work_in(events, :saddlers) == work_in(old events, :saddlers)
  claim every shop: Shop { release_in(events, shop) == release_in(old events, shop) }

  if @drying.size < drying_length and @painter.finish() is some(horse) { @drying.push(horse) }

  (gun, stage) = (@painter.gun, @painter.stage)
  @painter.work()
  horse = @painter.horse else return
  if @painter.gun != gun { events.push(:washed(gun, horse)) }
  if @painter.stage is :spraying and stage is not :spraying { events.push(:painted(horse)) }
}

// A horse is dry once it has gone the whole length of the track. The last ones have none behind to
// push them along it.
fn Line.has_dry_horse(self) -> Bool {
  @drying.size == drying_length or (@is_all_painted() and not @drying.is_empty())
}

fn Line.fill_saddlers_bank(edit self) {
  claim is_in_order(old @saddlers_bank, @saddlers_bank, none, (old @drying).first())
  claim is_fair(old @saddlers_bank, @saddlers_bank, none)
  claim moves_on(old self, self)
    or (identical(self, old self) and (not @has_dry_horse() or @saddlers_bank.is_stocked()))

  if not @has_dry_horse() or not @saddlers_bank.wants(@drying[0]) { return }
  if @saddlers_bank.admit(@drying[0]) { _ = @drying.remove(0) }
}

// This bank holds some horses back, or it would run empty behind a slow painter and have no choice.
fn Line.holds_back(self) -> Bool {
  not (@saddlers_bank.is_stocked() or @saddlers_bank.has_overdue() or @is_all_dry())
}

fn Line.feed_saddlers(edit self, edit events: List<Event>) {
  proved require release_in(events, :saddlers) is none and not has_new_horse(self, :saddlers)
  claim is_in_order(old @saddlers_bank, @saddlers_bank, release_in(events, :saddlers), none)
  claim is_fair(old @saddlers_bank, @saddlers_bank, release_in(events, :saddlers))
  claim promises.reports_release(old self, self, events, :saddlers)
  claim moves_on(old self, self)
    or (identical(self, old self)
      and (@saddlers.horse is not none or @saddlers_bank.held() == 0 or @holds_back()))
  claim release_in(events, :painter) == release_in(old events, :painter)
  claim every shop: Shop { work_in(events, shop) == work_in(old events, shop) }

  if @saddlers.horse is not none or @holds_back() { return }
  gone = @saddlers_bank.release(:tack(@saddlers.wish())) else return
  @saddlers.receive(gone.horse)
  events.push(:released(:saddlers, gone.lane, gone.reason, gone.horse))
}

fn Line.run_saddlers(edit self, edit events: List<Event>) {
  proved require work_in(events, :saddlers).is_empty()
  claim not has_new_horse(self, :saddlers)
  claim promises.counts_teas(old self, self, events)
  claim moves_on(old self, self) or (identical(self, old self) and @saddlers.horse is none)
  claim work_in(events, :painter) == work_in(old events, :painter)
  claim every shop: Shop { release_in(events, shop) == release_in(old events, shop) }

  if @saddlers.finish() is some(horse) { @parade.push(horse) }
  if @parade.size > parade_length {
    _ = @parade.remove(0)
    @shipped += 1
  }

  teas = @saddlers.teas
  @saddlers.work()
  horse = @saddlers.horse else return
  if @saddlers.teas != teas { events.push(:stopped_for_tea(horse)) }
  if @saddlers.stage is :saddling { events.push(:saddled(horse)) }
}
