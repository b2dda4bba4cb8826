import ./attempt { Attempt }
import ./bank { LaneId, Shop }
import ./commission { Commission }
import ./horse { Color, Horse, Patience, Tack }
import ./workshop { Workshop }

pub fn bare(
  serial: Int,
  color: Color = :cherry,
  tack: Tack = :plain,
  patience: Patience = 12,
) -> Horse {
  Horse(serial, 0, color, tack, patience)
}

// Lane 3 comes early, since a plan may need the timber of its first stall elsewhere.
const building_order: [LaneId; 5] = [0, 2, 1, 3, 4]

// Builds the banks of a plan such as "33200/33000".
pub fn planned(commission: Commission, plan: Str) -> Workshop {
  var workshop = Workshop.take_on(commission)
  for shop in Shop.all {
    for lane in building_order {
      expect workshop.resize(shop, lane, Int(plan[Int(shop) * 6 + lane] - '0')) is none
    }
  }

  workshop
}

// Starts a commission, and leaves it to run.
pub fn run_out(edit workshop: Workshop) -> Attempt {
  workshop.start()
  for _ in 0..1000 {
    if workshop.outcome() is some(attempt) { return attempt }
    _ = workshop.beat()
  }

  panic("it didn't end")
}

pub fn tried(commission: Commission, plan: Str) -> Attempt {
  var workshop = planned(commission, plan)
  run_out(edit workshop)
}
