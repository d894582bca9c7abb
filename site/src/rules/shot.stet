// What the player chooses.
import json { Json }
import ./vector { Vector }

// A shot is drawn, and dragged, as an arrow that has this much length for each percent of push.
const length_per_push = 3.0

pub type Direction = Int where -179 <= it <= 180

// The strength of the push, in percent. In the code, "strength" is kept for the soufflé's own.
pub type Push = Int where 10 <= it <= 100

pub data Shot { direction: Direction, push: Push }
pub Shot is Json

pub fn Shot.from_arrow(arrow: Vector) -> Shot {
  Shot {
    direction: wrapped(arrow.degrees().round().to_int_clamped(-180, 180)),
    push: (arrow.length() / length_per_push).round().to_int_clamped(10, 100),
  }
}

pub fn Shot.arrow_length(self) -> F64 { F64(@push) * length_per_push }

pub fn Shot.turned(self, degrees: Int) -> Shot {
  Shot { ..self, direction: wrapped(@direction + degrees) }
}

pub fn Shot.harder(self, percent: Int) -> Shot {
  Shot { ..self, push: (@push + percent).clamp(10, 100) }
}

fn wrapped(degrees: Int) -> Direction { (degrees + 179).floor_mod(360) - 179 }
