// What the player chooses.

pub type Direction = Int where -179 <= it <= 180

// The strength of the push, in percent. In the code, "strength" is kept for the soufflé's own.
pub type Push = Int where 10 <= it <= 100

pub data Shot { direction: Direction, push: Push }
