import ./counter { edges }
import ./shot { Direction, Push, Shot }
import ./tables { Table }
import ./vector { at }
import ./wobble { Wobble }

fn bump(before: Size, after: Size) -> Bump {
  Bump { tick: 0, point: at(0, 0), kick: 80, before, after, lost: 0, left: Wobble {} }
}

test "blame goes by the wobble that was added, and not by the peak or by what was taken away" {
  expect worst_of([bump(0, 80), bump(70, 130), bump(95, 2)]) == 0
  expect worst_of([bump(0, 40), bump(35, 110), bump(90, 140)]) == 1
}

test "the earlier of two equal bumps is blamed, and with no bumps there's no blame" {
  expect worst_of([bump(0, 20), bump(10, 70), bump(60, 120)]) == 1
  expect worst_of([]) == none
}

fn straight_at_place(push: Push) -> Review {
  counter = Counter { start: at(100, 115), place: at(400, 115), rails: edges }
  Review(counter, Slide(counter, :cheese, Shot { direction: 0, push }))
}

test "a dish that stops short, or only passes through the place, isn't served" {
  expect straight_at_place(20).stars() == 0
  expect straight_at_place(50) == Review { is_served: true, height: 10, wobble: 0, blamed: none }
  expect straight_at_place(72).stars() == 0
}

fn slide_at(table: Table, direction: Direction, push: Push) -> Slide {
  Slide(table.counter(), table.recipe, Shot { direction, push })
}

test "a bump that comes after the last loss can still be blamed" {
  slide = slide_at(:pots, -140, 94)
  expect slide.height_at(slide.bumps[2].tick) == 0
  expect (slide.bumps[3].before, slide.bumps[3].after) == (88, 175)
  expect Review(Table.pots.counter(), slide).blamed == some(3)
}

// Unrounded, this wobble would be 21.
test "the third star goes by the wobble in whole numbers" {
  review = Review(Table.zigzag.counter(), slide_at(:zigzag, 53, 73))
  expect review.wobble == 18 and review.stars() == 3
}
