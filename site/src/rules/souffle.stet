// The soufflés on the menu, and how they lose height.

// Height is counted in whole steps, which the page calls centimeters.
pub const full_height = 10
pub const wobble_per_step = 10

pub type Height = Int where 0 <= it <= full_height

// Each recipe sways and bobs at its own rhythms, which are given as the time of one whole swing.
// Its strength is the most wobble that it can bear.
pub table Recipe | title: Str      | sway_ms: Int | bob_ms: Int | strength: Size {
  cheese         | "Gruyère"       | 1500         | 500         | 85
  lemon          | "lemon"         | 1440         | 480         | 70
  raspberry      | "raspberry"     | 870          | 290         | 80
  blueberry      | "blueberry"     | 810          | 270         | 90
  orange         | "Grand Marnier" | 550          | 330         | 80
  pistachio      | "pistachio"     | 2400         | 1200        | 80
  chocolate      | "chocolate"     | 780          | 260         | 100
}

// A soufflé loses a step for each ten points of wobble beyond its strength, or part of ten.
pub fn steps_lost(height: Height, wobble: Size, strength: Size) -> Height {
  claim (result > 0) == (wobble > strength and height > 0)
  claim result <= height
  claim if result > 0 { wobble > strength + (result - 1) * wobble_per_step }
  claim if result < height { wobble <= strength + result * wobble_per_step }

  if wobble <= strength { return 0 }
  min((wobble - strength).ceil_div(wobble_per_step), height)
}

expect steps_lost(10, 100, 100) == 0
expect steps_lost(10, 101, 100) == 1
expect steps_lost(10, 110, 100) == 1
expect steps_lost(10, 111, 100) == 2
expect steps_lost(3, 190, 100) == 3
