// The Gruyère sways once in 1500 ms, and bobs once in 500 ms.
fn second_bump(ms_later: Size) -> (Int, Int) {
  wobble = Wobble {}.kicked(80).after(ms_later, :cheese).kicked(80)
  (wobble.sway.size, wobble.bob.size)
}

test "a first bump starts both a sway and a bob" {
  wobble = Wobble {}.kicked(80)
  expect (wobble.sway.size, wobble.bob.size, wobble.combined()) == (56, 24, 80)
}

test "a second bump at the same instant doubles both" { expect second_bump(0) == (112, 48) }

test "a second bump half a sway later cancels all but what had faded" {
  expect second_bump(750) == (56 - 51, 24 - 21)
}

test "a second bump a whole sway later adds to what's left" {
  expect second_bump(1500) == (56 + 47, 24 + 20)
}

test "one bump can calm the bob while it stirs the sway" { expect second_bump(250) == (95, 1) }

test "a wobble halves in eight seconds" {
  expect Wobble {}.kicked(80).after(8000, :cheese).combined() == 40
}

test "sinking takes from the sway and the bob in proportion" {
  wobble = Wobble {}.kicked(200).limited_to(100)
  expect (wobble.sway.size, wobble.bob.size) == (70, 30)
}

test "a bump changes the wobble by no more than its kick" (
  first: u8,
  second: u8,
  ms: u16,
  recipe: Recipe,
) {
  before = Wobble {}.kicked(first).after(ms, recipe)
  expect (before.kicked(second).combined() - before.combined()).abs() <= second
}
