// The workshop's cat, who wakes now and then to walk through the freshest paint.
import shading { Vec2, vec2 }
import ../rules/horse { Color }
import ./spills { Spills }
import ./walker { Walker }

pub const cushion: Vec2 = vec2(15, 11.65)

// The way to the paint is down the aisle between the banks.
const aisle_end: Vec2 = vec2(24, 11.55)

const nap_seconds: F32 = 30
const print_seconds: F32 = 45

pub data Print { at: Vec2, color: Color, strength: F32 }

// `route` has the places that she has still to go to, and is empty while she's asleep.
pub type Cat {
  pub readonly body: Walker = Walker { at: cushion },
  pub readonly prints: List<Print> = [],
  route: List<Vec2> = [],
  slept: F32 = 0,
  paws: Print? = none,
}

pub fn Cat.new() -> Cat { Cat {} }

pub fn Cat.is_asleep(self) -> Bool { @route.is_empty() }

pub fn Cat.step(edit self, spills: Spills, seconds: F32) {
  for edit print in @prints { print.strength -= seconds / print_seconds }
  @prints.retain(print => print.strength > 0)

  if @is_asleep() { @doze(spills, seconds) } else { @prowl(spills, seconds) }
}

fn Cat.doze(edit self, spills: Spills, seconds: F32) {
  @slept += seconds
  if @slept < nap_seconds { return }
  freshest = spills.splashes.last_where(splash => splash.has_landed()) else return
  (@route, @slept, @paws) = ([aisle_end, freshest.at, aisle_end, cushion], 0, none)
}

fn Cat.prowl(edit self, spills: Spills, seconds: F32) {
  if @body.walk_to(@route[0], 1.3, seconds) { _ = @route.remove(0) }
  at = @body.at
  if spills.color_at(at) is some(color) { @paws = Print { at, color, strength: 1 } }

  // `paws` is where she last trod, and how much paint she has left on her.
  last = @paws else return
  if (at - last.at).length() < 0.36 { return }
  print = Print { at, color: last.color, strength: last.strength - 0.015 }
  side: F32 = if @prints.size % 2 == 0 { 0.08 } else { -0.08 }
  @prints.push(Print { ..print, at: at + vec2(0, side) })
  @paws = print
}
