import ./review { Review }
import ./shot { Push, Shot }
import ./slide { Slide }

test "the chef's direction earns three stars at par, with room for error in the push" {
  table = each(Table.all)
  var perfect = 0
  for push in 10..=100 {
    slide = Slide(table.counter(), table.recipe, Shot { direction: table.chefs_direction, push })
    if Review(table.counter(), slide).stars() == 3 and slide.bumps.size == table.par {
      perfect += 1
    }
  }

  expect perfect >= 3
}

test "every dish starts clear of the rails, and outside the place" {
  counter = each(Table.all).counter()
  expect counter.is_clear(counter.start) and not counter.is_within_place(counter.start)
}

test "every table lists the edges first, so that they win a tie" {
  expect each(Table.all).counter().rails[..4] == edges
}

test "no table can be reached in a straight line" {
  counter = each(Table.all).counter()
  for direction in -179..=180 {
    var plate = counter.start
    while counter.is_clear(plate) {
      expect not counter.is_within_place(plate)
      plate += Vector.toward(F64(direction)) * 4.0
    }
  }
}

test "no shot leaves the counter" (table: Table, shot: Shot) {
  path = Slide(table.counter(), table.recipe, shot).course.path
  expect path.all(plate => 0.0 < plate.x < 1000.0 and 0.0 < plate.y < 460.0)
}

fn play(table: Table, direction: Direction, push: Push) -> (Slide, Review) {
  slide = Slide(table.counter(), table.recipe, Shot { direction, push })
  (slide, Review(table.counter(), slide))
}

fn wobbles(slide: Slide) -> List<Text> { slide.bumps.map(bump => "{bump.before} → {bump.after}") }

test "a dish that meets the hairpin just where its rails join goes round it" {
  (slide, review) = play(:hairpin, -3, 82)
  expect wobbles(slide) == ["0 → 79", "73 → 69", "67 → 80"]
  expect (review.height, review.stars()) == (10, 2)
}

test "changing the push doesn't change the way round the hairpin" {
  (_, review) = play(:hairpin, -3, each(72..=86))
  expect review.is_served
}

test "changing the push doesn't change the way among the pots, even after many bounces" {
  (slide, review) = play(:pots, -129, each(90..=100))
  expect not review.is_served
  expect slide.bumps[7].point.distance_to(at(631.2, 202.5)) < 0.1
}

test "a dish bounces off a rail's flat side, and not off the end of the one that joins it" {
  (slide, review) = play(:corner, -145, 93)
  expect wobbles(slide) == ["0 → 96", "65 → 86", "66 → 57", "54 → 70", "65 → 62"]
  expect slide.bumps.map(bump => bump.lost) == [3, 2, 0, 0, 0]
  expect review.is_served and review.height == 5
}

test "a round end that's buried in a flat side gives no bounce, even from a hair away" {
  (slide, _) = play(:corner, 71, 100)
  (point, tick) = (slide.bumps[4].point, slide.bumps[4].tick)
  expect point.distance_to(at(570, 276)) < 0.5
  leaving = slide.course.position_at(tick + 1) - slide.course.position_at(tick)
  expect leaving.degrees().is_near(-71.0, 0.001)
}

test "a dish bounces off a slanted rail, and not off the edge that it hasn't reached" {
  (slide, review) = play(:critic, -176, 85)
  expect wobbles(slide)[3..] == ["53 → 88", "85 → 84"]

  (point, tick) = (slide.bumps[3].point, slide.bumps[3].tick)
  expect point.distance_to(rail(at(880, 460), at(1000, 340)).nearest(point)).is_near(6.0, 0.01)
  expect slide.course.position_at(tick + 1).y < slide.course.position_at(tick).y

  // The mat's radius is 105 and the plate's is 30, so the plate lies over the mat's edge.
  expect 75.0 < slide.course.stop().distance_to(Table.critic.counter().place) < 135.0
  expect not review.is_served
}

test "a dish that goes straight into a corner meets the far edge first, whatever the push" {
  (slide, _) = play(:zigzag, -45, each(50..=100))
  expect slide.bumps[2].point.distance_to(at(36, 6)) < 0.01
  expect slide.bumps[3].point.distance_to(at(6, 36)) < 0.01
}

test "a shot that meets one rail at a time earns its three stars" {
  (slide, review) = play(:zigzag, 53, 76)
  expect wobbles(slide) == ["0 → 82", "74 → 2"] and review.stars() == 3
}
