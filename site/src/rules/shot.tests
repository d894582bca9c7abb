test "turning goes all the way round" {
  expect Shot { direction: 180, push: 50 }.turned(1).direction == -179
  expect Shot { direction: -179, push: 50 }.turned(-1).direction == 180
}

test "a push stops at its limits" {
  expect Shot { direction: 0, push: 95 }.harder(10).push == 100
  expect Shot { direction: 0, push: 10 }.harder(-1).push == 10
}

test "pointing at the tip of a shot's arrow gives that shot" (shot: Shot) {
  expect Shot.from_arrow(Vector.toward(F64(shot.direction)) * shot.arrow_length()) == shot
}
