// The page's words for things.
import ./rules/attempt { Attempt }
import ./rules/bank { Reason, Shop }
import ./rules/horse { Horse }
import ./rules/lane { Lane }
import ./rules/ledger { Verdict }
import ./rules/line { Line }
import ./rules/painter { Painter }
import ./rules/plan { Plan }
import ./rules/workshop { Refusal, Workshop, most_timber }

pub table worker(shop: Shop) -> Str {
  :painter  => "Painter"
  :saddlers => "Saddlers"
}

pub table bank_name(shop: Shop) -> Str {
  :painter  => "Painter’s bank"
  :saddlers => "Saddlers’ bank"
}

pub fn stops(shop: Shop, count: Int) -> Text {
  match shop {
    :painter => count.with_noun("wash", "washes")
    :saddlers => count.with_noun("tea break", "tea breaks")
  }
}

pub fn goal(shop: Shop, most: Int) -> Text {
  if most == 0 { "rosette for {stops_or_none(shop, 0)}" } else { "rosette for {most} or fewer" }
}

// A commission's rosette takes both goals, so neither promises it.
pub fn commission_goal(shop: Shop, most: Int) -> Text {
  if most == 0 { "goal: {stops_or_none(shop, 0)}" } else { "goal: {most} or fewer" }
}

fn stops_or_none(shop: Shop, count: Int) -> Text {
  match (shop, count) {
    (:painter, 0) => "no washes"
    (:saddlers, 0) => "no tea breaks"
    else => stops(shop, count)
  }
}

pub fn result(attempt: Attempt) -> Text {
  if attempt.is_win() { return "Won" }
  missed = Shop.all.filter(shop => attempt.missed_by(shop) > 0)
  "Missed by {missed.map(shop => stops(shop, attempt.missed_by(shop))).join(" and ")}"
}

pub fn best(attempt: Attempt) -> Text {
  costs = Shop.all.map(shop => stops_or_none(shop, attempt.stops(shop)))
  "{costs.join(" and ")}, by {attempt.plan.text()}"
}

pub fn refusal(reason: Refusal, workshop: Workshop) -> Text {
  match reason {
    :no_timber if workshop.job is not :day =>
      "You're out of timber, and a commission earns no more. Shorten another lane."
    :no_timber if workshop.timber == most_timber => "You're out of timber, and {most_timber} stalls is the most there can be. Shorten another lane."
    :no_timber => "You're out of timber. Shorten another lane, or finish a herd to earn more."
    :last_stall => "A bank needs at least one stall, or no horse could get through."
    :started => "There's no building or hurrying once a commission has started. Choose Try again to change the banks."
  }
}

pub const plan_form =
  "A plan is five digits from 0 to 8, a slash, and five more, as in 33200/33000."

// Why a whole plan wasn't built. The day may earn more timber while this is still showing.
pub fn unbuilt(plan: Plan, reason: Refusal, timber: Int) -> Text {
  match reason {
    :no_timber => "That plan takes {plan.stalls()} stalls, and there was only timber for {timber}."
    :last_stall => "That plan leaves a bank with no stall, so no horse could get through."
    :started => "That plan wasn’t built, since the commission has started."
  }
}

pub fn verdict(given: Verdict) -> Text {
  rosette = if given.tally.has_rosette() { " A rosette!" } else { "" }
  pay = if given.pay > 0 { " That earns {given.pay.with_noun("stall", "stalls")}." } else { "" }
  job = if given.shop == :painter { "painted" } else { "saddled" }
  "{given.breed.title} {job}, with {stops(given.shop, given.tally.stops)}.{rosette}{pay}"
}

// Why a bank let its latest horse go.
pub fn choice(shop: Shop, reason: Reason, horse: Horse) -> Text {
  match (shop, reason) {
    (:painter, :wished_for) => "keeping to {horse.ordered.name}"
    (:painter, :switched) => "no match, so on to {horse.ordered.name}"
    (:painter, :overdue) => "a {horse.ordered.name} horse was overdue"
    (:saddlers, :overdue) => "a horse was overdue"
    (:saddlers, :wished_for) if horse.tack == :plain => "a plain one, for a rest"
    (:saddlers, :wished_for) => "elaborate, while they’re fresh"
    (:saddlers, :switched) => "only {horse.tack.name} ones in front"
  }
}

const grumbles: [Str; 5] = ["Not again!", "Oh, my poor gun.", "Scrub, scrub…", "Must I?", "Bother!"]

// The painter grumbles at a wash, and is pleased by a long run.
pub fn painter_says(painter: Painter, run: Int) -> Text? {
  if painter.stage is :washing(_, _) { return grumbles[painter.washes % grumbles.size] }
  if run < 4 { return none }
  "{run} in a row{if run >= 10 { "! Bliss!" } else { "" }}"
}

pub fn saddlers_say(line: Line) -> Text? {
  if line.saddlers.stage is :at_tea(_) { return "A third fancy one? Tea first!" }

  // They're often a horse short for a moment, which isn't worth a remark.
  bank = line.saddlers_bank
  is_well_short = (bank.held() + 2) * 3 < bank.stalls() * 2
  expects_more = line.received > 0 and not line.is_all_dry()
  if line.saddlers.horse is none and is_well_short and expects_more {
    "We’ll let the bank fill a bit."
  } else {
    none
  }
}

pub fn ticket(horse: Horse) -> Text {
  "No. {horse.serial + 1}: {horse.ordered.name}, {horse.tack.name}"
}

pub fn front_of(lane: Lane) -> Text {
  horse = lane.horses.first() else return "Empty"
  "{ticket(horse)}{if lane.is_overdue() { ", overdue" } else { "" }}"
}
