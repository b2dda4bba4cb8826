// A flag goes up for each horse that's painted, so the runs of color can be read along the wall.
import ../rules/horse { Color }
import ./easing { ease }

pub const most_flags = 90

// The newest flag comes first. The string has `slack` places still to slide since that went up.
pub type Bunting { pub readonly flags: List<Color> = [], pub readonly slack: F32 = 0 }

pub fn Bunting.new() -> Bunting { Bunting {} }

pub fn Bunting.hoist(edit self, color: Color) {
  @flags.insert(0, color)
  @flags.truncate(most_flags)
  @slack += 1
}

pub fn Bunting.step(edit self, seconds: F32) { @slack = ease(@slack, 0, 6 * seconds) }

// How many horses in a row have had the latest color, up to as many as there are flags.
pub fn Bunting.run(self) -> Int {
  @flags.find_where(color => color != @flags[0]) else @flags.size
}
