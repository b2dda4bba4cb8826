// The apprentice, who mops the floor. He can keep up with a good bank, but not with a poor one.
import shading { Vec2, vec2 }
import ./easing { ease }
import ./spills { Spills }
import ./walker { Walker }

const corner: Vec2 = vec2(33.6, 12.9)

// He doesn't stir for fewer splashes than this.
const bearable = 56

pub type Apprentice {
  pub readonly body: Walker = Walker { at: corner, facing: -1 },
  pub readonly mopping: F32 = 0,
}

pub fn Apprentice.new() -> Apprentice { Apprentice {} }

// He goes for the oldest splash.
pub fn Apprentice.step(edit self, edit spills: Spills, seconds: F32) {
  chore = if spills.splashes.size > bearable { some(spills.splashes[0].at) } else { none }
  has_arrived = @body.walk_to(chore.map(beside) else corner, 1.5, seconds)
  @mopping = ease(@mopping, if has_arrived and chore is not none { 1 } else { 0 }, 8 * seconds)
  if not has_arrived { return }

  @body.facing = -1
  if chore is some(at) { spills.mop(at, seconds * 0.6) }
}

// He stands to the right of a splash, but keeps off the track.
fn beside(splash: Vec2) -> Vec2 { (splash + vec2(1, 0)).max(vec2(25, 9.4)).min(vec2(34, 13.2)) }
