import ./counter { Rail, Spill, Surface, edges }
import ./vector { at }

// The place is in a corner, out of the way of a dish that goes straight along the counter.
const bare = Counter { start: at(100, 350), place: at(120, 115), rails: edges }

test "a dish slows evenly to a stop" {
  // It moves 1100, 1096 and so on down to 4 thousandths of a millimeter.
  course = Course(bare, Shot { direction: 0, push: 20 })
  expect course.last_tick() == 275 and course.hits.is_empty()
  expect course.stop().distance_to(at(251.8, 350)) < 0.001
  expect course.position_at(9999) == course.stop()
}

test "a dish leaves a rail at the angle at which it came" {
  course = Course(bare, Shot { direction: -45, push: 30 })
  [hit] = course.hits else panic("there should be one hit")
  expect hit.point.distance_to(at(174, 454)) < 0.01
  expect (course.stop() - at(174, 424)).degrees().is_near(45.0, 0.01)
}

test "a head-on hit is harder than a glancing one" {
  // After 74 mm, a speed of 2200 has fallen to about 2060. After 148 mm it's about 1910, of which
  // half is toward the rail.
  expect (Course(bare, Shot { direction: -90, push: 40 }).hits[0].impact - 2060).abs() <= 4
  expect (Course(bare, Shot { direction: -30, push: 40 }).hits[0].impact - 955).abs() <= 4
}

test "a pot that's hit in the middle sends the dish straight back" {
  pot = Rail { from: at(400, 350), to: at(400, 350), radius: 50 }
  course = Course(Counter { ..bare, rails: edges + [pot] }, Shot { direction: 0, push: 30 })
  expect course.hits[0].point.distance_to(at(350, 350)) < 0.01
  expect course.stop().x < 320.0 and course.stop().y == 350.0
}

test "a dish goes four times as far on butter as on marble, and a third as far on sugar" {
  (surface, distance) = each((Surface.butter, 605.0), (Surface.sugar, 50.4))
  spilled = Counter { ..bare, spills: [Spill { surface, center: at(400, 350), radius: 500 }] }
  expect (Course(spilled, Shot { direction: 0, push: 20 }).stop().x - 100.0 - distance).abs() < 1.0
}

test "no shot gets through a rail or off the counter" (shot: Shot) {
  wall = Rail { from: at(500, 0), to: at(500, 460) }
  course = Course(Counter { ..bare, rails: edges + [wall] }, shot)
  expect course.path.all(plate => 36.0 <= plate.x <= 464.0 and 36.0 <= plate.y <= 424.0)
}

test "a plate that hangs over the edge of the mat isn't within the place" {
  expect bare.is_within_place(at(120, 115))
  expect bare.is_within_place(at(120 + 45, 115 + 60))
  expect not bare.is_within_place(at(120 + 46, 115 + 60))
}
