// What the player chooses.

pub type Direction = Int where -179 <= it <= 180

// The strength of the push, in percent. In the code, "strength" is kept for the soufflé's own.
pub type Push = Int where 10 <= it <= 100

pub data Shot { direction: Direction, push: Push }

pub fn Shot.turned(self, degrees: Int) -> Shot {
  Shot { ..self, direction: wrapped(@direction + degrees) }
}

pub fn Shot.harder(self, percent: Int) -> Shot {
  Shot { ..self, push: (@push + percent).clamp(10, 100) }
}

fn wrapped(degrees: Int) -> Direction { (degrees + 179).floor_mod(360) - 179 }
