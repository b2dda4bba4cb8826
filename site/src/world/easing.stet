// Smooth motion, for the horses and everything else that moves in the world.
import shading { exp, mix }

// Moves toward a goal without ever passing it, however long the step.
pub fn ease(from: F32, to: F32, amount: F32) -> F32 { mix(to, from, exp(-amount)) }
