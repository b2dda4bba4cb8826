// The painter, who has one spray gun and has to wash it whenever the color changes.
import ./horse { Color, Horse }

pub const first_color: Color = :cherry
const wash_beats = 3

// A wash remembers the color that's being rinsed out.
pub type Stage = waiting | washing(rinsed: Color, beats_left: Int) | spraying

pub type Painter {
  pub readonly gun: Color = first_color,
  pub readonly washes: Int = 0,
  pub readonly horse: Horse? = none,
  pub readonly stage: Stage = :waiting,
}
  claim if @stage is not :waiting { @horse is some(horse) and horse.ordered == @gun }
  claim if @stage is :spraying { @horse is some(horse) and horse.coat == @gun }
  claim if @stage is :washing(_, beats_left) { 1 <= beats_left <= wash_beats }

pub fn Painter.new() -> Painter { Painter {} }

pub fn Painter.receive(edit self, horse: Horse) {
  proved require @horse is none
  claim self == Painter { ..old self, horse }

  @horse = horse
}

// Works for one beat.
pub fn Painter.work(edit self) {
  // Every change of color is counted as one wash, and nothing else is.
  claim @washes == old @washes + (if @gun == old @gun { 0 } else { 1 })

  // The gun only ever changes to the color of the horse in the booth.
  claim @gun == old @gun or (@horse is some(horse) and horse.ordered == @gun)

  // The horse stays in the booth, and is the same horse.
  claim match old @horse {
    some(horse) => @horse is some(kept) and kept.is_same(horse)
    none => @horse is none
  }

  horse = @horse else return
  match @stage {
    :waiting if horse.ordered != @gun => {
      @stage = :washing(@gun, wash_beats)
      @gun = horse.ordered
      @washes += 1
    }
    :washing(rinsed, beats_left) if beats_left > 1 => @stage = :washing(rinsed, beats_left - 1)
    :waiting | :washing(_, _) => {
      if edit @horse is some(sprayed) { sprayed.spray(@gun) }
      @stage = :spraying
    }
    :spraying => {}
  }
}

// Gives up the horse, if it has had its coat.
pub fn Painter.finish(edit self) -> Horse? {
  claim if result is some(horse) { horse.coat == horse.ordered }
  claim @gun == old @gun and @washes == old @washes
  claim if old @stage is :spraying {
    result == old @horse and @horse is none
  } else {
    result is none and self == old self
  }

  if @stage is not :spraying { return none }
  @stage = :waiting
  @horse.take()
}
