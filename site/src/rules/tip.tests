import ./souffle { Height }

fn euros(height: Height, wobble: Size, pushes: Int) -> Size? {
  tip_for(Review { is_served: true, height, wobble, blamed: none }, pushes).map(tip => tip.euros())
}

test "the extra €20 takes both the full height and stillness" {
  expect euros(10, 20, 1) == some(60)
  expect euros(10, 21, 1) == some(40)
  expect euros(9, 0, 1) == some(36)
}

test "the second push earns half, and the third a quarter" {
  expect euros(10, 14, 2) == some(30) and euros(10, 14, 3) == some(15)
  expect euros(7, 71, 2) == some(14) and euros(7, 71, 3) == some(7)
}

test "a flat soufflé earns €0, and an unserved one has no tip" {
  expect euros(0, 0, 1) == some(0)
  expect tip_for(Review { is_served: false, height: 10, wobble: 0, blamed: none }, 1) is none
}
