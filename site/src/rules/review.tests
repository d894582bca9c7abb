import ./counter { edges }
import ./shot { Push, Shot }
import ./vector { at }
import ./wobble { Wobble }

fn bump(before: Size, after: Size) -> Bump {
  Bump { tick: 0, point: at(0, 0), kick: 80, before, after, lost: 0, left: Wobble {} }
}

test "blame goes by the wobble that was added, and not by the peak or by what was taken away" {
  expect worst_of([bump(0, 80), bump(70, 130), bump(95, 2)]) == 0
  expect worst_of([bump(0, 40), bump(35, 110), bump(90, 140)]) == 1
}

test "the earlier of two equal bumps is blamed, and with no bumps there's no blame" {
  expect worst_of([bump(0, 20), bump(10, 70), bump(60, 120)]) == 1
  expect worst_of([]) == none
}

fn straight_at_place(push: Push) -> Review {
  counter = Counter { start: at(100, 115), place: at(400, 115), rails: edges }
  Review(counter, Slide(counter, :cheese, Shot { direction: 0, push }))
}

test "a dish that stops short, or only passes through the place, isn't served" {
  expect straight_at_place(20).stars() == 0
  expect straight_at_place(50) == Review { is_served: true, height: 10, wobble: 0, blamed: none }
  expect straight_at_place(72).stars() == 0
}
