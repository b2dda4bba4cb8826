// A plan: the length of each lane of each bank, and the form that it's written in.
import json { Json }
import unicode
import ./bank { lane_count }
import ./lane { Stalls }

// This is saved as part of each best attempt.
pub data Plan { painter: [Stalls; lane_count], saddlers: [Stalls; lane_count] }
Plan is Json

pub fn Plan.stalls(self) -> Int { @painter.sum() + @saddlers.sum() }

// Writes a plan as `parse` reads it.
pub fn Plan.text(self) -> Text {
  [@painter, @saddlers].map(bank => bank.map(stalls => "{stalls}").join("")).join("/")
}

// Reads a plan such as 33200/33000, with any blank space before and after it.
pub fn Plan.parse(text: Str) -> Plan? {
  spec written = unicode.trim(text)
  claim (result is not none)
    == (written.size == 11 and every k in 0..11 {
      if k == 5 { written[k] == '/' } else { '0' <= written[k] <= '8' }
    })

  claim if result is some(plan) {
    every k in 0..5 {
      plan.painter[k] == written[k] - '0' and plan.saddlers[k] == written[6 + k] - '0'
    }
  }

  digits = unicode.trim(text).bytes
  if digits.size != 2 * lane_count + 1 or digits[lane_count] != '/' { return none }
  Plan {
    painter: try parse_lengths(digits[..lane_count]),
    saddlers: try parse_lengths(digits[lane_count + 1..]),
  }
}

fn parse_lengths(digits: [u8]) -> [Stalls; lane_count]? {
  var lengths: [Stalls; lane_count] = [0; lane_count]
  for k in 0..lane_count { lengths[k] = try Stalls.of(Int(digits[k]) - '0') }
  lengths
}
