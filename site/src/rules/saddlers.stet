// The saddlers, who have to stop for tea before a third elaborate horse in a row.
import ./horse { Horse, Tack }

pub const most_in_a_row = 2
const tea_beats = 5

pub type Stage = waiting | at_tea(beats_left: Int) | saddling

// `in_a_row` counts the elaborate horses since the last plain one or the last tea.
pub type Saddlers {
  pub readonly in_a_row: Int = 0,
  pub readonly teas: Int = 0,
  pub readonly horse: Horse? = none,
  pub readonly stage: Stage = :waiting,
}
  claim 0 <= @in_a_row <= most_in_a_row
  claim if @stage is :at_tea(_) { @in_a_row == 0 and @horse is not none }
  claim if @stage is :saddling { @horse is some(horse) and horse.is_saddled }
  claim if @stage is :at_tea(beats_left) { 1 <= beats_left <= tea_beats }

pub fn Saddlers.new() -> Saddlers { Saddlers {} }

// They take elaborate horses while they can, which saves the plain ones for when they're needed.
pub fn Saddlers.wish(self) -> Tack {
  if @in_a_row < most_in_a_row { :elaborate } else { :plain }
}

pub fn Saddlers.receive(edit self, horse: Horse) {
  proved require @horse is none
  claim self == Saddlers { ..old self, horse }

  @horse = horse
}

// Works for one beat.
pub fn Saddlers.work(edit self) {
  spec is_elaborate = (old @horse) is some(horse) and horse.tack == :elaborate
  spec is_too_much = old @stage is :waiting and is_elaborate and old @in_a_row == 2

  // They stop just when a third elaborate horse comes, and each stop is counted.
  claim @teas == old @teas + (if is_too_much { 1 } else { 0 })
  claim if is_too_much {
    @stage is :at_tea(_)
  } else if old @stage is not :saddling and @stage is :saddling {
    @in_a_row == (if is_elaborate { old @in_a_row + 1 } else { 0 })
  } else {
    @in_a_row == old @in_a_row
  }

  // The horse stays at the bench, and is the same horse in the same coat.
  claim match old @horse {
    some(horse) => @horse is some(kept) and kept.is_same(horse) and kept.coat == horse.coat
    none => @horse is none
  }

  horse = @horse else return
  match @stage {
    :waiting if horse.tack == :elaborate and @in_a_row == most_in_a_row => {
      @stage = :at_tea(tea_beats)
      @in_a_row = 0
      @teas += 1
    }
    :at_tea(beats_left) if beats_left > 1 => @stage = :at_tea(beats_left - 1)
    :waiting | :at_tea(_) => {
      @in_a_row = if horse.tack == :elaborate { @in_a_row + 1 } else { 0 }
      if edit @horse is some(saddled) { saddled.saddle() }
      @stage = :saddling
    }
    :saddling => {}
  }
}

// Gives up the horse, if it has had its saddle.
pub fn Saddlers.finish(edit self) -> Horse? {
  claim if result is some(horse) { horse.is_saddled }
  claim @in_a_row == old @in_a_row and @teas == old @teas
  claim if old @stage is :saddling {
    result == old @horse and @horse is none
  } else {
    result is none and self == old self
  }

  if @stage is not :saddling { return none }
  @stage = :waiting
  @horse.take()
}
