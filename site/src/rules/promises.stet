// The rules that compare the line as it `was` with how it is `now`. They never run. They're written
// once here, so that both the line and the workshop can claim them.
import ./bank { Bank, LaneId, Release, Shop, lane_count }
import ./horse { Horse, Kind }
import ./ledger { stopped_for }
import ./line { Event, Line }

// ## What the player can do

// Nothing has changed but the lanes' lengths and their patience.
pub spec fn moves_no_horse(was: Line, now: Line) -> Bool {
  (now.queue, now.drying, now.parade) == (was.queue, was.drying, was.parade)
    and (now.painter, now.saddlers) == (was.painter, was.saddlers)
    and (now.received, now.shipped) == (was.received, was.shipped)
    and every shop: Shop {
      every k in 0..lane_count {
        now.bank(shop).lanes[k].horses == was.bank(shop).lanes[k].horses
      }
    }
}

pub spec fn keeps_patience(was: Line, now: Line) -> Bool {
  every shop: Shop {
    every k in 0..lane_count {
      now.bank(shop).lanes[k].patience == was.bank(shop).lanes[k].patience
    }
  }
}

pub spec fn hurries_only(was: Line, now: Line, hurried: Shop, lane: LaneId) -> Bool {
  every shop: Shop {
    every k in 0..lane_count {
      had = was.bank(shop).lanes[k].patience
      now.bank(shop).lanes[k].patience
        == (if shop == hurried and k == lane { min(had, 0) } else { had })
    }
  }
}

// ## The banks, in a beat

// The horse that these events say this shop's bank let go.
pub spec fn release_in(events: [Event], shop: Shop) -> Release? {
  opaque
  :released(_, lane, reason, horse) =
    try events.last_where(event => is_release(event, shop)) else return none
  Release { horse, lane, reason }
}

spec fn is_release(event: Event, shop: Shop) -> Bool {
  event is :released(by_shop, _, _, _) and by_shop == shop
}

// A lane loses only its front horse, and gains only the horse from the gate, at its back.
pub spec fn keeps_lane_order(was: Line, now: Line, events: [Event], shop: Shop) -> Bool {
  is_in_order(
    was.bank(shop),
    now.bank(shop),
    release_in(events, shop),
    was.waiting_for(shop).first(),
  )
}

pub spec fn is_in_order(was: Bank, now: Bank, gone: Release?, at_gate: Horse?) -> Bool {
  every k in 0..lane_count {
    (had, has) = (was.lanes[k].horses, now.lanes[k].horses)
    with_leaver = if gone is some(left) and left.lane == k { [left.horse] + has } else { has }
    with_leaver == had or (at_gate is some(next) and with_leaver == had + [next])
  }
}

// A horse comes to the front with all its patience, and loses one for each other that leaves.
pub spec fn spends_patience(was: Line, now: Line, events: [Event], shop: Shop) -> Bool {
  is_fair(was.bank(shop), now.bank(shop), release_in(events, shop))
}

pub spec fn is_fair(was: Bank, now: Bank, gone: Release?) -> Bool {
  every k in 0..lane_count {
    (earlier, lane) = (was.lanes[k], now.lanes[k])
    if earlier.horses.size > 0 and gone?.lane != k {
      lane.horses.size > 0 and lane.patience == earlier.patience - Int(gone is not none)
    } else if lane.horses.size > 0 {
      lane.patience == lane.horses[0].patience
    }
  }
}

// A shop has a new horse just when the events say so, and they give the true reason for it.
pub spec fn reports_release(was: Line, now: Line, events: [Event], shop: Shop) -> Bool {
  gone = release_in(events, shop) else return not has_new_horse(now, shop)
  wish: Kind = match shop {
    :painter => :color(now.painter.gun)
    :saddlers => :tack(if now.saddlers.in_a_row < 2 { :elaborate } else { :plain })
  }

  has_new_horse(now, shop)
    and now.at_bench(shop) == gone.horse
    and was.bank(shop).is_reason(gone.reason, gone.lane, wish)
}

// A shop is left idle only if its bank is empty, or is the saddlers' and is holding its horses
// back. That stops once a closed line has no horse left to send it.
pub spec fn feeds_shops(was: Line, now: Line) -> Bool {
  stock = was.saddlers_bank
  on_their_way =
    was.queue.size + was.painter_bank.held() + Int(was.painter.horse is not none) + was.drying.size
  holds_back = (not was.is_closed or on_their_way > 0)
    and stock.held() * 3 < stock.stalls() * 2
    and every lane in stock.lanes { not lane.is_overdue() }
  (now.painter.horse is not none or was.painter_bank.held() == 0)
    and if holds_back {
      not has_new_horse(now, :saddlers)
    } else {
      now.saddlers.horse is not none or stock.held() == 0
    }
}

// The shop has a horse that it hasn't started on.
pub spec fn has_new_horse(now: Line, shop: Shop) -> Bool {
  match shop {
    :painter => now.painter.horse is not none and now.painter.stage is :waiting
    :saddlers => now.saddlers.horse is not none and now.saddlers.stage is :waiting
  }
}

// The painter is never given a wash that a front horse could have spared him, unless one is
// overdue.
pub spec fn continues_color(was: Line, now: Line) -> Bool {
  lanes = was.painter_bank.lanes
  can_continue = any lane in lanes {
    lane.horses.size > 0 and lane.horses[0].ordered == was.painter.gun
  }

  is_any_overdue = any lane in lanes { lane.horses.size > 0 and lane.patience <= 0 }
  if has_new_horse(now, :painter) and can_continue and not is_any_overdue {
    now.painter.horse?.ordered == was.painter.gun and now.painter.gun == was.painter.gun
  }
}

// ## The shops, in a beat

// The events that this shop's worker caused, as against its bank.
pub spec fn work_in(events: [Event], shop: Shop) -> [Event] {
  opaque
  events.filter(event => is_work(event, shop))
}

spec fn is_work(event: Event, shop: Shop) -> Bool {
  match event {
    :washed(_, _) | :painted(_) => shop == :painter
    :stopped_for_tea(_) | :saddled(_) => shop == :saddlers
    :released(_, _, _, _) => false
  }
}

pub spec fn stops_in(events: [Event], shop: Shop) -> Int {
  events.count(event => stopped_for(event, shop) is not none)
}

pub proof fn stops_are_work(events: [Event], shop: Shop) {
  claim stops_in(events, shop) == stops_in(work_in(events, shop), shop)
  claim every event in events {
    if stopped_for(event, shop) is not none { work_in(events, shop).has(event) }
  }
}

// The gun is washed just when a horse of another color comes. That's counted and reported once, and
// each coat is reported too.
pub spec fn counts_washes(was: Line, now: Line, events: [Event]) -> Bool {
  (earlier, painter, reported) = (was.painter, now.painter, work_in(events, :painter))
  if earlier.horse is some(horse) and horse.ordered != earlier.gun {
    return painter.gun == horse.ordered
      and painter.washes == earlier.washes + 1
      and reported == [Event.washed(earlier.gun, horse)]
  }

  (painter.gun, painter.washes) == (earlier.gun, earlier.washes)
    and if painter.stage is :spraying and earlier.stage is not :spraying {
      painter.horse is some(horse) and reported == [Event.painted(horse)]
    } else {
      reported.is_empty()
    }
}

// The saddlers stop just when a third elaborate horse comes in a row. That's counted and reported
// once, and each saddle is reported too.
pub spec fn counts_teas(was: Line, now: Line, events: [Event]) -> Bool {
  (earlier, saddlers, reported) = (was.saddlers, now.saddlers, work_in(events, :saddlers))
  if has_new_horse(was, :saddlers)
      and earlier.horse is some(horse)
      and horse.tack == :elaborate
      and earlier.in_a_row == 2 {
    return saddlers.stage is :at_tea(_)
      and saddlers.teas == earlier.teas + 1
      and reported == [Event.stopped_for_tea(horse)]
  }

  saddlers.teas == earlier.teas
    and if saddlers.stage is :saddling and saddlers.horse is some(horse) {
      saddlers.in_a_row == (if horse.tack == :elaborate { earlier.in_a_row + 1 } else { 0 })
        and reported == [Event.saddled(horse)]
    } else {
      saddlers.in_a_row == earlier.in_a_row and reported.is_empty()
    }
}

// ## The line never jams

// Each horse joins the parade within this many beats of the last. It's one more than the points
// that `longest_wait` gives a full line: 40 in the painter's bank, 6 in the booth, 84 on the drying
// track, 320 in the saddlers' bank and 15 at their bench.
pub const most_beats_apart = 466

// The most beats that can pass before another horse joins the parade. Each horse scores a point for
// each move that it has made, every beat moves one, and the line has room for only so many points.
pub spec fn longest_wait(now: Line) -> Int {
  claim 1 <= result <= most_beats_apart

  in_booth = match now.painter.stage {
    :waiting => if now.painter.horse is none { 0 } else { 2 }
    :washing(_, beats_left) => 6 - beats_left
    :spraying => 6
  }

  at_bench = match now.saddlers.stage {
    :waiting => if now.saddlers.horse is none { 0 } else { 9 }
    :at_tea(beats_left) => 15 - beats_left
    :saddling => 15
  }

  most_beats_apart - (
    now.painter_bank.held() + in_booth + 7 * now.drying.size + 8 * now.saddlers_bank.held()
      + at_bench
  )
}

// A horse is at the first gate, or the line is closed and still has one to finish.
pub spec fn has_work(now: Line) -> Bool {
  now.queue.size > 0 or (now.is_closed and paraded(now) < now.received)
}

// A horse has joined the parade, or the wait for one is shorter.
pub spec fn moves_on(was: Line, now: Line) -> Bool {
  paraded(now) == paraded(was) + 1
    or (paraded(now) == paraded(was) and longest_wait(now) < longest_wait(was))
}

spec fn paraded(now: Line) -> Int { now.shipped + now.parade.size }
