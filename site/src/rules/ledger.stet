// The workshop's accounts: what each herd cost the two shops, and the rosettes that they earned.
import ./bank { Shop }
import ./commission { Commission }
import ./herd { Breed, herd_size }
import ./horse { Color, Horse }
import ./line { Event }
import ./painter { first_color }

// One shop's work on one herd. A stop is a wash for the painter, and a tea for the saddlers.
pub data Tally { goal: Int, stops: Int = 0, finished: Int = 0 }

fn Tally.is_begun(self) -> Bool { @stops > 0 or @finished > 0 }

pub fn Tally.is_done(self) -> Bool { @finished == herd_size }

pub fn Tally.has_rosette(self) -> Bool { @is_done() and @stops <= @goal }

// `unsorted_washes` is what the herd would cost if every horse were painted in the order it was
// carved.
pub data Entry { breed: Breed, unsorted_washes: Int, painter: Tally, saddlers: Tally }

pub fn Entry.tally(self, shop: Shop) -> edit Tally {
  match shop {
    :painter => @painter
    :saddlers => @saddlers
  }
}

// A shop has finished a herd. `pay` is the timber that the workshop gave for it.
pub data Verdict { shop: Shop, breed: Breed, tally: Tally, pay: Int = 0 }

// A herd's number is the position of its entry. `unsorted_gun` is the color that the last herd
// would have left in the gun, had nothing been sorted.
pub type Ledger { pub readonly entries: List<Entry> = [], unsorted_gun: Color = first_color }
  claim every entry in @entries {
    every shop: Shop {
      entry.tally(shop).stops >= 0 and entry.tally(shop).finished >= 0
    }
  }

pub fn Ledger.new() -> Ledger { Ledger {} }

// A commission is a single herd, with goals of its own.
pub fn Ledger.of(commission: Commission) -> Ledger {
  claim result.entries.size == 1
  claim every shop: Shop {
    result.stops(shop) == 0 and result.first_goal(shop) == commission.goal(shop)
  }

  var ledger = Ledger()
  ledger.open(commission.breed, commission.horses())
  ledger.entries[0].painter.goal = commission.most_washes
  ledger.entries[0].saddlers.goal = commission.most_teas
  ledger
}

pub spec fn Ledger.stops(self, shop: Shop) -> Int { @entries.sum(entry => entry.tally(shop).stops) }

pub spec fn Ledger.first_goal(self, shop: Shop) -> Int? { @entries.first()?.tally(shop).goal }

// The horse that this event says the shop stopped for.
pub spec fn stopped_for(event: Event, shop: Shop) -> Horse? {
  match (event, shop) {
    (:washed(_, horse), :painter) | (:stopped_for_tea(horse), :saddlers) => horse
    else => none
  }
}

spec fn finished_in(event: Event, shop: Shop) -> Horse? {
  match (event, shop) {
    (:painted(horse), :painter) | (:saddled(horse), :saddlers) => horse
    else => none
  }
}

pub fn Ledger.open(edit self, breed: Breed, horses: [Horse]) {
  claim @entries.size == old @entries.size + 1 and @entries[..@entries.size - 1] == old @entries
  claim every shop: Shop { @stops(shop) == (old self).stops(shop) }
  claim every shop: Shop { @current(shop) == (old self).current(shop) }

  var changes = 0
  for horse in horses {
    if horse.ordered != @unsorted_gun { changes += 1 }
    @unsorted_gun = horse.ordered
  }

  // Each rosette makes the same breed's next goal harder by one.
  earlier = @entries.filter(entry => entry.breed == breed)
  wash_goal = max(breed.wash_goal - earlier.count(entry => entry.painter.has_rosette()), 0)
  tea_goal = max(breed.tea_goal - earlier.count(entry => entry.saddlers.has_rosette()), 0)
  @entries.push(Entry {
    breed,
    unsorted_washes: changes,
    painter: Tally { goal: wash_goal },
    saddlers: Tally { goal: tea_goal },
  })
}

// Herds mingle in the banks, so a stop is charged to the herd of the horse that caused it.
pub fn Ledger.record(edit self, event: Event) -> Verdict? {
  claim every shop: Shop {
    @stops(shop) == (old self).stops(shop) + Int(stopped_for(event, shop) is not none)
  }

  claim @entries.size == old @entries.size
  claim every shop: Shop { @first_goal(shop) == (old self).first_goal(shop) }
  claim every herd in 0..@entries.size {
    every shop: Shop {
      (was, now) = ((old @entries)[herd].tally(shop), @entries[herd].tally(shop))
      now.stops == was.stops + Int(stopped_for(event, shop)?.herd == herd)
        and now.finished == was.finished + Int(finished_in(event, shop)?.herd == herd)
    }
  }

  // A shop is on a herd from when it first works on one of its horses, until it begins a newer one.
  claim every shop: Shop {
    was = (old self).current(shop)
    @current(shop) == match stopped_for(event, shop) else finished_in(event, shop) {
      some(horse) => max(was, horse.herd)
      none => was
    }
  }

  // A rosette makes the goal harder for the later herds of its breed that are already on the line.
  // No other goal changes, so a herd that has been judged keeps its rosette.
  claim every herd in 0..@entries.size {
    every shop: Shop {
      was = (old @entries)[herd].tally(shop)
      follows_rosette = finished_in(event, shop) is some(horse)
        and horse.herd < herd
        and @entries[horse.herd].breed == @entries[herd].breed
        and @entries[horse.herd].tally(shop).has_rosette()
      @entries[herd].tally(shop).goal
        == (if follows_rosette and not was.is_done() { max(was.goal - 1, 0) } else { was.goal })
    }
  }

  match event {
    :washed(_, horse) => @entries[horse.herd].painter.stops += 1
    :stopped_for_tea(horse) => @entries[horse.herd].saddlers.stops += 1
    :painted(horse) => return @finish(:painter, horse)
    :saddled(horse) => return @finish(:saddlers, horse)
    :released(_, _, _, _) => {}
  }

  none
}

fn Ledger.finish(edit self, shop: Shop, horse: Horse) -> Verdict? {
  @entries[horse.herd].tally(shop).finished += 1
  (breed, tally) = (@entries[horse.herd].breed, @entries[horse.herd].tally(shop))
  if not tally.is_done() { return none }

  // The breed's next herd may have been carved already, before `open` could count this rosette.
  for herd, edit entry in @entries {
    is_affected = herd > horse.herd and entry.breed == breed and not entry.tally(shop).is_done()
    if tally.has_rosette() and is_affected {
      entry.tally(shop).goal = max(entry.tally(shop).goal - 1, 0)
    }
  }

  Verdict { shop, breed, tally }
}

// The number of the newest herd that this shop has begun, or 0 until it begins one.
pub fn Ledger.current(self, shop: Shop) -> Int {
  @entries.find_last_where(entry => entry.tally(shop).is_begun()) else 0
}

pub fn Ledger.rosettes(self, shop: Shop) -> Int {
  @entries.count(entry => entry.tally(shop).has_rosette())
}
