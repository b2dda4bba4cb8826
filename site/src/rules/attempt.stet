// A finished attempt at a commission, and how it's judged.
import json { Json }
import ./bank { Shop }
import ./commission { Commission }
import ./herd { herd_size }
import ./plan { Plan }

// No horse causes more than one wash, or more than one tea break.
type Stops = Int where 0 <= it <= herd_size

pub data Attempt { commission: Commission, plan: Plan, washes: Stops, teas: Stops }
Attempt is Json

pub fn Attempt.stops(self, shop: Shop) -> Int {
  if shop == :painter { @washes } else { @teas }
}

// This is 0 if the shop met its goal.
pub fn Attempt.missed_by(self, shop: Shop) -> Int { max(@stops(shop) - @commission.goal(shop), 0) }

pub fn Attempt.is_win(self) -> Bool {
  claim result == (@washes <= @commission.most_washes and @teas <= @commission.most_teas)

  Shop.all.all(shop => @missed_by(shop) == 0)
}
