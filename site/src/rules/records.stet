// The best attempt at each commission, which is all that outlasts a visit.
import json { Json }
import ./attempt { Attempt }
import ./commission { Commission }

pub type Records { best: Map<Commission, Attempt> = Map() }
  claim every commission, attempt in @best { attempt.commission == commission }

pub Records is Json

pub fn Records.new() -> Records { Records {} }

pub fn Records.best_at(self, commission: Commission) -> Attempt? { @best.get(commission) }

pub fn Records.is_won(self, commission: Commission) -> Bool {
  @best_at(commission)?.is_win() == true
}

pub fn Records.enter(edit self, attempt: Attempt) {
  spec earlier = (old self).best_at(attempt.commission)
  claim @best_at(attempt.commission)
    == (if earlier is some(held) and not beats(attempt, held) { held } else { attempt })
  claim every other: Commission {
    other == attempt.commission or @best_at(other) == (old self).best_at(other)
  }

  // A rosette is never lost, and is given for a win and nothing else.
  claim every any_one: Commission {
    @is_won(any_one)
      == ((old self).is_won(any_one) or (any_one == attempt.commission and attempt.is_win()))
  }

  if @best_at(attempt.commission) is some(held) and rank(held) <= rank(attempt) { return }
  @best[attempt.commission] = attempt
}

// The lower, the better.
fn rank(attempt: Attempt) -> (Bool, Int, Int) {
  (not attempt.is_win(), attempt.washes + attempt.teas, attempt.plan.stalls())
}

// A win beats a loss. Then the smaller sum of washes and tea breaks is better, then fewer stalls.
spec fn beats(later: Attempt, earlier: Attempt) -> Bool {
  if later.is_win() != earlier.is_win() { return later.is_win() }
  saved = earlier.washes + earlier.teas - later.washes - later.teas
  saved > 0 or (saved == 0 and later.plan.stalls() < earlier.plan.stalls())
}
