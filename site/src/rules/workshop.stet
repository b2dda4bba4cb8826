// The game: a line that's fed one herd after another, or else a commission's horses, and the timber
// to build its banks with.
import random
import ./attempt { Attempt }
import ./bank { LaneId, Shop }
import ./commission { Commission }
import ./herd { Breed, herd_size }
import ./horse { Horse }
import ./lane { Stalls }
import ./ledger { Ledger, Verdict }
import ./line { Event, Line }
import ./plan { Plan }
import ./promises

// Timber is measured in stalls. There's never enough to fill both banks.
const starting_timber = 30
pub const most_timber = 60

pub type Refusal = no_timber | last_stall | started

// A commission stays started after its last horse is done.
pub type Job = day | planning(Commission) | started(Commission)

pub data News { events: List<Event>, verdicts: List<Verdict> }

pub type Workshop {
  pub readonly job: Job = :day,
  pub readonly line: Line,
  pub readonly ledger: Ledger,
  pub readonly timber: Int = starting_timber,
  pub readonly next_breed: Breed = :fair,
  uncarved: List<Horse> = [],
  dice: random.Rng,
}
  // The player can never build more stalls than there's timber for.
  claim @line.stalls() <= @timber <= most_timber
  // Timber and rosettes come only from work on the line.
  claim every pub method except [beat] { @timber == old @timber and @ledger == old @ledger }
  // Every wash and every tea is in the ledger.
  claim @ledger.stops(:painter) == @line.painter.washes
  claim @ledger.stops(:saddlers) == @line.saddlers.teas
  // Horses come in by their numbers, with none skipped, so none is ever on the line twice.
  claim @line.received + @uncarved.size == @ledger.entries.size * herd_size
  claim every k, horse in @uncarved { horse.serial == @line.received + k }
  claim every horse: Horse { @line.copies_of(horse) <= Int(horse.serial < @line.received) }
  // A horse that has come in stays on the line until it's shipped, and never comes back.
  claim every pub method {
    every horse: Horse {
      if horse.serial < old @line.received {
        @line.copies_of(horse) + @line.shipped_since(old @line, horse)
          == (old @line).copies_of(horse)
      }
    }
  }
  // Nothing that the player does moves a horse, and only hurrying changes one's patience.
  claim every pub method except [beat] { promises.moves_no_horse(old @line, @line) }
  claim every pub method except [beat, hurry] { promises.keeps_patience(old @line, @line) }
  // Nor can the player hold the line up.
  claim every pub method except [beat] {
    promises.longest_wait(@line) == promises.longest_wait(old @line)
  }
  // The day never runs out of horses.
  claim if @job is :day { not @line.is_closed }
  // A commission earns no timber, its goals never tighten, and it has its own horses and no others.
  claim if @commission() is some(taken) {
    @timber == taken.timber
      and @ledger.entries.size == 1
      and every shop: Shop { @ledger.first_goal(shop) == taken.goal(shop) }
  }
  claim if @commission() is some(taken) {
    @uncarved == taken.horses()[@line.received..] and @line.is_closed == @uncarved.is_empty()
  }
  claim if @commission() is some(taken) {
    every horse: Horse {
      if @line.copies_of(horse) > 0 { taken.has(horse) }
    }
  }
  // Planning changes nothing but the lanes' lengths.
  claim if @job is :planning(taken) {
    @line == @line.emptied()
      and @ledger == Ledger.of(taken)
      and @next_breed == :fair
      and identical(@dice, random.new(0))
  }
  // The carver never keeps a started commission waiting, and the player can change nothing in it.
  claim if @is_started() {
    @line.received == 0 or @line.is_closed or @line.queue.size > 0
  }
  claim every pub method except [start] { @job == old @job }
  claim every pub method except [beat] {
    if old @job is :started(_) { identical(self, old self) }
  }

// Each bank begins with a few short lanes, which is enough to show the idea and to be bettered.
pub fn Workshop.new(seed: Int) -> Workshop {
  var workshop = Workshop { line: Line(), ledger: Ledger(), dice: random.new(seed) }
  for lane in 1..=3 { _ = workshop.resize(:painter, lane, 4) }
  for lane in 1..=2 { _ = workshop.resize(:saddlers, lane, 3) }
  workshop
}

pub fn Workshop.take_on(commission: Commission) -> Workshop {
  claim result.job == :planning(commission)
  claim result.plan() == Plan { painter: [0, 0, 1, 0, 0], saddlers: [0, 0, 1, 0, 0] }

  planning(commission, Line())
}

// The same commission, back at its planning with the same banks.
pub fn Workshop.again(self) -> Workshop? {
  claim if @commission() is some(taken) {
    result is some(fresh) and fresh.job == :planning(taken) and fresh.plan() == @plan()
  }

  planning(try @commission(), @line.emptied())
}

fn planning(commission: Commission, take line: Line) -> Workshop {
  proved require line == line.emptied() and line.stalls() <= commission.timber

  Workshop {
    job: :planning(commission),
    line,
    ledger: Ledger.of(commission),
    timber: commission.timber,
    uncarved: commission.horses(),
    dice: random.new(0),
  }
}

pub fn Workshop.spare_timber(self) -> Int { @timber - @line.stalls() }

pub fn Workshop.commission(self) -> Commission? {
  match @job {
    :day => none
    :planning(commission) | :started(commission) => commission
  }
}

pub fn Workshop.is_started(self) -> Bool { @job is :started(_) }

pub fn Workshop.plan(self) -> Plan {
  Plan { painter: @line.painter_bank.lengths(), saddlers: @line.saddlers_bank.lengths() }
}

// How the commission went, once its last horse has joined the parade.
pub fn Workshop.outcome(self) -> Attempt? {
  // It's over just when all 48 have come in, and are in the parade or have been shipped.
  claim (result is not none)
    == (@is_started() and @line.received == 48 and @line.shipped + @line.parade.size == 48)

  commission = try @commission()
  if @line.paraded() < herd_size { return none }
  Attempt { commission, plan: @plan(), washes: @line.painter.washes, teas: @line.saddlers.teas }
}

// ## What the player can do

// Stalls that are taken down go back on the timber pile.
pub fn Workshop.resize(edit self, shop: Shop, lane: LaneId, stalls: Stalls) -> Refusal? {
  spec added = stalls - old @line.bank(shop).lanes[lane].stalls
  claim (result is none)
    == (not @is_started()
      and added <= old @spare_timber()
      and old @line.bank(shop).stalls() + added >= 1)
  claim @spare_timber() == old @spare_timber() - (if result is none { added } else { 0 })
  claim (result == :started) == @is_started()
  claim (result == :no_timber) == (not @is_started() and added > old @spare_timber())
  claim differ_only_in_lengths(old self, self)
  claim if result is none {
    @line.bank(shop).lanes[lane].stalls == stalls
  } else {
    identical(self, old self)
  }

  if @is_started() { return :started }
  if stalls - @line.bank(shop).lanes[lane].stalls > @spare_timber() { return :no_timber }
  if @line.resize(shop, lane, stalls) { none } else { :last_stall }
}

// Gives both banks these lengths at once, so it doesn't matter what they were before.
pub fn Workshop.rebuild(edit self, plan: Plan) -> Refusal? {
  spec stalls = plan.painter.sum() + plan.saddlers.sum()
  spec has_way_through = plan.painter.any(it => it > 0) and plan.saddlers.any(it => it > 0)
  claim (result is none) == (not @is_started() and stalls <= @timber and has_way_through)
  claim (result == :started) == @is_started()
  claim (result == :no_timber) == (not @is_started() and stalls > @timber)
  claim differ_only_in_lengths(old self, self)

  // A plan is built whole or not at all.
  claim if result is none { @plan() == plan } else { identical(self, old self) }

  if @is_started() { return :started }
  if plan.stalls() > @timber { return :no_timber }
  if @line.rebuild(plan) { none } else { :last_stall }
}

spec fn differ_only_in_lengths(was: Workshop, now: Workshop) -> Bool {
  identical(now, Workshop { ..was, line: now.line })
    and now.line.is_closed == was.line.is_closed
    and promises.moves_no_horse(was.line, now.line)
    and promises.keeps_patience(was.line, now.line)
}

// Building changes only the lengths, however many steps it takes. So the same banks are the very
// same workshop whether they were typed or built by hand, even in the middle of a day.
pub proof fn typed_is_as_by_hand(before: Workshop, typed: Workshop, by_hand: Workshop) {
  require differ_only_in_lengths(before, typed) and differ_only_in_lengths(before, by_hand)
  require typed.plan() == by_hand.plan()
  claim identical(typed, by_hand)
}

// A commission that's being planned has no horse to hurry.
pub fn Workshop.hurry(edit self, shop: Shop, lane: LaneId) -> ignorable Refusal? {
  claim if @job is :day {
    promises.hurries_only(old @line, @line, shop, lane)
  } else {
    identical(self, old self)
  }

  claim result == (if @is_started() { some(Refusal.started) } else { none })

  if @is_started() { return :started }
  if @job is :day { @line.hurry(shop, lane) }
  none
}

pub fn Workshop.order_next(edit self, breed: Breed) {
  if @job is :day { @next_breed = breed }
}

pub fn Workshop.start(edit self) {
  claim if old @job is :planning(taken) { @job == :started(taken) } else { @job == old @job }
  claim identical(@line, old @line)

  if @job is :planning(commission) { @job = :started(commission) }
}

// ## Running

// Two plans with the same banks are the same workshop. Once it's started only a beat changes it,
// and a beat depends on nothing else, so they give the same result.
pub proof fn same_banks_same_workshop(first: Workshop, second: Workshop) {
  require first.job is :planning(_) and second.job == first.job and second.plan() == first.plan()
  claim identical(first, second)
}

// The most beats that a started commission can still take. The first only carves a horse.
spec fn Workshop.beats_left(self) -> Int {
  (herd_size - 1 - @line.paraded()) * promises.most_beats_apart
    + promises.longest_wait(@line)
    + Int(@line.received == 0)
}

// Runs the workshop for one beat. Nothing happens while a commission is being planned.
pub fn Workshop.beat(edit self) -> News {
  claim every shop: Shop {
    promises.keeps_lane_order(old @line, @line, result.events, shop)
  }

  claim every shop: Shop {
    promises.spends_patience(old @line, @line, result.events, shop)
  }

  claim every shop: Shop {
    promises.reports_release(old @line, @line, result.events, shop)
  }

  claim promises.continues_color(old @line, @line)
  claim promises.feeds_shops(old @line, @line)
  claim promises.counts_washes(old @line, @line, result.events)
  claim promises.counts_teas(old @line, @line, result.events)

  // The line never jams. The first beat carves a horse, and each one after it moves the line on.
  claim if @job is :day { @line.queue.size > 0 }
  claim if promises.has_work(old @line) { promises.moves_on(old @line, @line) }

  // Whatever the banks, a started commission ends.
  claim if @is_started() and (old @line).paraded() < herd_size {
    (old self).beats_left() > 0 and @beats_left() < (old self).beats_left()
  }

  claim if @job is not :day { result.verdicts.is_empty() }

  if @job is :planning(_) { return News { events: [], verdicts: [] } }

  // Move the line.
  events = @line.beat()

  // Carve a horse if there's room for one. A commission's line closes behind its last.
  if @line.wants_horse() and not @line.is_closed {
    if @uncarved.is_empty() {
      @uncarved = begin_herd(edit @next_breed, edit @ledger, edit @dice)
    }

    @line.receive(@uncarved.remove(0))
    if @job is :started(_) and @uncarved.is_empty() { @line.close() }
  }

  // Settle the accounts. A commission is only judged as a whole, and pays nothing.
  verdicts = settle(edit @ledger, edit @timber, events, @job is :day)

  // The line counts the stops in each shop's own work, and the ledger those in all the events.
  // These show that they're the same stops, so the ledger has caught up with the line.
  proof promises.stops_are_work(events, :painter)
  proof promises.stops_are_work(events, :saddlers)
  News { events, verdicts }
}

// ## The parts of a beat
//
// These take just the fields that they change. A method needs all of the workshop's claims to hold,
// and they don't while the ledger is a beat behind the line.

// Enters the events in the ledger, and pays for each herd that they finish.
fn settle(
  edit accounts: Ledger,
  edit timber: Int,
  events: [Event],
  is_judged: Bool,
) -> List<Verdict> {
  proved require timber <= most_timber
  claim old timber <= timber <= most_timber
  claim is_judged or (timber == old timber and result.is_empty())
  claim accounts.entries.size == old accounts.entries.size
  claim every shop: Shop {
    accounts.stops(shop) == (old accounts).stops(shop) + promises.stops_in(events, shop)
      and accounts.first_goal(shop) == (old accounts).first_goal(shop)
  }

  var verdicts = List<Verdict>()
  for event in events {
    if accounts.record(event) is some(verdict) and is_judged {
      pay = min(pay_for(verdict), most_timber - timber)
      timber += pay
      verdicts.push(Verdict { ..verdict, pay })
    }
  }

  verdicts
}

// Even a poor herd pays something, so that nobody is stuck for good with banks that are too small.
fn pay_for(verdict: Verdict) -> Int {
  if verdict.tally.has_rosette() { 3 } else { 1 }
}

// Enters a herd of this breed in the ledger, moves on to the next breed, and returns its horses.
fn begin_herd(edit breed: Breed, edit accounts: Ledger, edit dice: random.Rng) -> List<Horse> {
  horses = breed.carve(accounts.entries.size, edit dice)
  accounts.open(breed, horses)
  breed = breed.next()
  horses
}
