// How far each worker is into what they're doing, from 0 to 1, so that they move smoothly.
import ../rules/line { Line }
import ./easing { ease }
import ./troop { Troop }

pub type Crew {
  pub readonly carving: F32 = 0,
  pub readonly washing: F32 = 0,
  pub readonly spraying: F32 = 0,
  pub readonly saddling: F32 = 0,
  pub readonly resting: F32 = 0,
}

pub fn Crew.new() -> Crew { Crew {} }

pub fn Crew.step(edit self, line: Line, troop: Troop, seconds: F32) {
  // A horse may be kept in the booth after its coat is on, if the drying track is full.
  is_spraying = troop.puppets.any(puppet => 0 < puppet.coated < 1)
  is_carving = troop.puppets.any(puppet => puppet.grown < 1)
  @carving = toward(@carving, is_carving, 5 * seconds)
  @washing = toward(@washing, line.painter.stage is :washing(_, _), 10 * seconds)
  @spraying = toward(@spraying, is_spraying, 16 * seconds)
  @saddling = toward(@saddling, line.saddlers.stage is :saddling, 12 * seconds)
  @resting = toward(@resting, line.saddlers.stage is :at_tea(_), 6 * seconds)
}

fn toward(now: F32, is_doing: Bool, amount: F32) -> F32 {
  ease(now, if is_doing { 1 } else { 0 }, amount)
}
