// A finished attempt at a commission, and how it's judged.
import json { Json }
import unicode
import ./bank { Shop, lane_count }
import ./commission { Commission }
import ./herd { herd_size }
import ./lane { Stalls }

// The length of each lane of each bank.
pub data Plan { painter: [Stalls; lane_count], saddlers: [Stalls; lane_count] }
Plan is Json

pub fn Plan.stalls(self) -> Int { @painter.sum() + @saddlers.sum() }

// Reads a plan such as 33200/33000, with any blank space before and after it.
pub fn Plan.parse(text: Str) -> Plan? {
  spec written = unicode.trim(text)
  claim (result is not none)
    == (written.size == 11 and every k in 0..11 {
      if k == 5 { written[k] == '/' } else { '0' <= written[k] <= '8' }
    })

  claim if result is some(plan) {
    every k in 0..5 {
      plan.painter[k] == written[k] - '0' and plan.saddlers[k] == written[6 + k] - '0'
    }
  }

  digits = unicode.trim(text).bytes
  if digits.size != 2 * lane_count + 1 or digits[lane_count] != '/' { return none }
  Plan {
    painter: try parse_lengths(digits[..lane_count]),
    saddlers: try parse_lengths(digits[lane_count + 1..]),
  }
}

fn parse_lengths(digits: [u8]) -> [Stalls; lane_count]? {
  var lengths: [Stalls; lane_count] = [0; lane_count]
  for k in 0..lane_count { lengths[k] = try Stalls.of(Int(digits[k]) - '0') }
  lengths
}

// No horse causes more than one wash, or more than one tea break.
type Stops = Int where 0 <= it <= herd_size

pub data Attempt { commission: Commission, plan: Plan, washes: Stops, teas: Stops }
Attempt is Json

pub fn Attempt.stops(self, shop: Shop) -> Int {
  if shop == :painter { @washes } else { @teas }
}

// This is 0 if the shop met its goal.
pub fn Attempt.missed_by(self, shop: Shop) -> Int { max(@stops(shop) - @commission.goal(shop), 0) }

pub fn Attempt.is_win(self) -> Bool {
  claim result == (@washes <= @commission.most_washes and @teas <= @commission.most_teas)

  Shop.all.all(shop => @missed_by(shop) == 0)
}
