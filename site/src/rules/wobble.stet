// How a soufflé sways and bobs, and what another bump does to that motion.
import math { tau }
import ./souffle { Recipe }

// Left alone, a wobble falls to half its size in this time.
const half_life_ms = 8000

// This much of each kick goes into the bob, and the rest into the sway.
const bob_percent = 30

// One back-and-forth motion. Its phase is in radians, and is 0 just as a kick sets it going.
pub data Swing { size: Size = 0, phase: F64 = 0.0 }

// How far the soufflé is from upright, to one side or the other.
pub fn Swing.offset(self) -> F64 { F64(@size) * @phase.sin() }

fn Swing.after(self, ms: Size, period_ms: Int) -> Swing {
  claim result.size <= @size

  Swing {
    size: @size * half_life_ms / (half_life_ms + ms),
    phase: @phase + tau * F64(ms) / F64(period_ms),
  }
}

// A kick starts a second wave of the same rhythm, and the two add up like arrows. In step they
// double, and half a swing apart they cancel.
fn Swing.kicked(self, kick: Size) -> Swing {
  along = F64(@size) * @phase.cos() + F64(kick)
  across = @offset()
  size = along.hypot(across).round().to_int(low: 0) else panic("a swing's size is finite")
  Swing { size, phase: across.atan2(along) }
}

pub data Wobble { sway: Swing = Swing {}, bob: Swing = Swing {} }

pub fn Wobble.combined(self) -> Size { @sway.size + @bob.size }

pub fn Wobble.after(self, ms: Size, recipe: Recipe) -> Wobble {
  // Only a bump can add wobble, so nothing can go wrong between bumps.
  claim result.combined() <= @combined()

  Wobble { sway: @sway.after(ms, recipe.sway_ms), bob: @bob.after(ms, recipe.bob_ms) }
}

pub fn Wobble.kicked(self, kick: Size) -> Wobble {
  bob_kick = kick * bob_percent / 100
  Wobble { sway: @sway.kicked(kick - bob_kick), bob: @bob.kicked(bob_kick) }
}

// Sinking soaks up whatever wobble the soufflé couldn't bear, so it's only paid for once.
pub fn Wobble.limited_to(self, strength: Size) -> Wobble {
  claim result.combined() == min(@combined(), strength)

  if @combined() <= strength { return self }
  sway_size = @sway.size * strength / @combined()
  Wobble {
    sway: Swing { ..@sway, size: sway_size },
    bob: Swing { ..@bob, size: strength - sway_size },
  }
}
