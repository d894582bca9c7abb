import ./counter { Rail, Spill, Surface, edges }
import ./tables { Table }
import ./vector { at }

// The place is in a corner, out of the way of a dish that goes straight along the counter.
const bare = Counter { start: at(100, 350), place: at(120, 115), rails: edges }

test "a dish slows evenly to a stop" {
  // It moves 1100, 1096 and so on down to 4 thousandths of a millimeter.
  course = Course(bare, Shot { direction: 0, push: 20 })
  expect course.last_tick() == 275 and course.hits.is_empty()
  expect course.stop().distance_to(at(251.8, 350)) < 0.001
  expect course.position_at(9999) == course.stop()
}

test "a dish leaves a rail at the angle at which it came" {
  course = Course(bare, Shot { direction: -45, push: 30 })
  [hit] = course.hits else panic("there should be one hit")
  expect hit.point.distance_to(at(174, 454)) < 0.01
  expect (course.stop() - at(174, 424)).degrees().is_near(45.0, 0.01)
}

// Follows a course with a heading and a speed of its own. The heading turns only at a hit, and as a
// mirror would turn it. The tolerances are in millimeters.
fn expect_true_course(counter: Counter, shot: Shot) {
  course = Course(counter, shot)
  var heading = Vector.toward(F64(shot.direction)), speed: Int = shot.push * 55
  for tick in 1..course.path.size {
    plate = course.path[tick]
    step = plate - course.path[tick - 1]
    expect step.distance_to(heading * step.length()) < 0.000001
    expect speed > 0
    if course.hits.first_where(it => it.tick == tick) is some(hit) {
      expect step.length() < F64(speed) / 1000.0

      // The hit's point is on the plate's rim and on a rail, and the plate was moving toward it.
      expect plate.distance_to(hit.point).is_near(30.0, 0.000001)
      expect counter.rails.any(rail => nearest_on_side(rail, plate).distance_to(hit.point) < 0.002)
      toward_rail = (hit.point - plate) / 30.0
      expect heading.dot(toward_rail) > 0.0

      // The impact is the speed toward the rail, to the nearest whole number.
      expect F64(hit.impact).is_near(F64(speed) * heading.dot(toward_rail), 0.500001)
      heading -= toward_rail * (2.0 * heading.dot(toward_rail))
      speed -= hit.impact * 8 / 100
    } else {
      expect step.length().is_near(F64(speed) / 1000.0, 0.000001)
    }

    speed -= drag_at(counter, plate)
  }

  expect speed <= 0
}

fn drag_at(counter: Counter, plate: Vector) -> Int {
  if plate.distance_to(counter.place) <= 105.0 { return 30 }
  for spill in counter.spills {
    if plate.distance_to(spill.center) <= spill.radius { return spill.surface.drag }
  }

  4
}

fn nearest_on_side(rail: Rail, plate: Vector) -> Vector {
  middle = rail.nearest(plate)
  middle + (plate - middle) * (rail.radius / plate.distance_to(middle))
}

test "a dish goes on until its speed is gone, and bounces true off only what it's touching" (
  table: Table,
  shot: Shot,
) {
  expect_true_course(table.counter(), shot)
}

// Few shots come to a place where two rails meet, so those drawn above could all miss one.
test "the hardest push bounces true in every direction" {
  counter = each(Table.all).counter()
  for direction in -179..=180 { expect_true_course(counter, Shot { direction, push: 100 }) }
}

// A plate meets a rail after going this far, and is pushed away along `normal`.
data Touch { distance: F64, normal: Vector }

fn touch_on_side(rail: Rail, plate: Vector, heading: Vector) -> Touch? {
  if rail.from == rail.to { return none }
  length = rail.from.distance_to(rail.to)
  along = (rail.to - rail.from) / length
  across = at(-along.y, along.x)
  normal = if (plate - rail.from).dot(across) > 0.0 { across } else { across * -1.0 }

  // A plate that lies against a rail can go along it, though sin 180° isn't quite 0 in floats.
  if heading.dot(normal) > -0.000000000001 { return none }
  distance = ((plate - rail.from).dot(normal) - rail.radius - 30.0) / -heading.dot(normal)
  how_far_along = (plate + heading * distance - rail.from).dot(along)

  // A plate that's already touching may seem to be a hair past that point.
  if distance < -0.000001 or not (0.0 <= how_far_along <= length) { return none }
  Touch { distance, normal }
}

fn touch_on_end(end: Vector, radius: F64, plate: Vector, heading: Vector) -> Touch? {
  (reach, to_nearest) = (radius + 30.0, (end - plate).dot(heading))
  miss = end.distance_to(plate + heading * to_nearest)
  if to_nearest <= 0.0 or miss >= reach { return none }
  distance = to_nearest - (reach * reach - miss * miss).sqrt()
  away = plate + heading * distance - end
  Touch { distance, normal: away / away.length() }
}

// Works out a whole route from its direction, with no ticks and no speed. It takes nothing from the
// course, so it sees a small error that later bounces magnify, and a rail that's clipped between
// two ticks.
fn expect_exact_route(counter: Counter, shot: Shot) {
  course = Course(counter, shot)
  var plate = counter.start, heading = Vector.toward(F64(shot.direction))
  for leg in 0..=course.hits.size {
    // These are in the order that settles a tie.
    var touches = counter.rails.filter_map(rail => touch_on_side(rail, plate, heading))
    for rail in counter.rails {
      ends = [rail.from, rail.to]
      touches.append(ends.filter_map(end => touch_on_end(end, rail.radius, plate, heading)))
    }

    distance = touches.map(it => it.distance).min() else panic("a counter has edges")
    touch = touches.first_where(it => it.distance < distance + 0.005) else panic("one is nearest")
    if course.hits.get(leg) is some(hit) {
      plate += heading * distance
      heading -= touch.normal * (2.0 * heading.dot(touch.normal))
      expect hit.point.distance_to(plate - touch.normal * 30.0) < 0.001
    } else {
      last_leg = plate.distance_to(course.stop())
      expect last_leg < distance + 0.001
      expect course.stop().distance_to(plate + heading * last_leg) < 0.001
    }
  }
}

test "a dish keeps to the exact route for its direction, whatever the push" (
  table: Table,
  shot: Shot,
) {
  expect_exact_route(table.counter(), shot)
}

// The longest routes magnify an error most, and the longest steps are likeliest to clip a rail.
test "the hardest push keeps to the exact route in every direction" {
  counter = each(Table.all).counter()
  for direction in -179..=180 { expect_exact_route(counter, Shot { direction, push: 100 }) }
}

// How far a plate cuts into a pot or a rail's end on its way from one tick to the next.
fn deepest_clip(counter: Counter, course: Course) -> F64 {
  var deepest = 0.0
  for tick in 1..course.path.size {
    step = Rail { from: course.path[tick - 1], to: course.path[tick] }
    for rail in counter.rails {
      for end in [rail.from, rail.to] {
        deepest = max(deepest, rail.radius + 30.0 - end.distance_to(step.nearest(end)))
      }
    }
  }

  deepest
}

// A later push can begin anywhere, so a few do graze a curve between two ticks, with no bump. The
// exact route would bounce there, and such a push is held to the depth that README.md gives.
fn expect_true_later_push(counter: Counter, shot: Shot) {
  expect_true_course(counter, shot)
  clip = deepest_clip(counter, Course(counter, shot))
  if clip < 0.000000001 { expect_exact_route(counter, shot) } else { expect clip < 0.106 }
}

test "a later push bounces true, and keeps to its exact route" (table: Table, shots: [Shot; 3]) {
  counter = table.counter()
  var course = Course(counter, shots[0])
  for shot in shots[1..] {
    expect_true_later_push(Counter { ..counter, start: course.stop() }, shot)
    course = course.pushed(counter, shot)
  }
}

// Of all the first pushes, only these stop at the very tick of a hit.
test "a dish that has stopped against a rail can be pushed in any direction" {
  (table, direction, push) = each(
    (Table.hairpin, -121, 67),
    (Table.hairpin, 121, 84),
    (Table.pots, -129, 98),
    (Table.butter, 20, 40),
    (Table.waltz, -145, 54),
  )
  first = Course(table.counter(), Shot { direction, push })
  expect first.hits.last()?.tick == first.last_tick()
  for onward in -179..=180 {
    counter = Counter { ..table.counter(), start: first.stop() }
    expect_true_later_push(counter, Shot { direction: onward, push: 40 })
  }
}

test "two rails that are touched at once give two bumps, in the order in which they're listed" {
  course = Course(Counter { ..bare, start: at(900, 100) }, Shot { direction: 45, push: 30 })
  [first, second] = course.hits else panic("there should be two hits")
  expect first.point.distance_to(at(964, 6)) < 0.01 and second.point.distance_to(at(994, 36)) < 0.01
  expect (course.stop() - at(964, 36)).degrees().is_near(-135.0, 0.01)
}

test "in the other corners too, the edges come in the order far, left, right and near" {
  (start, direction, first, second) = each(
    (at(100, 100), 135, at(36, 6), at(6, 36)),
    (at(100, 360), -135, at(6, 424), at(36, 454)),
    (at(900, 360), -45, at(994, 424), at(964, 454)),
  )
  hits =
    Course(Counter { start, place: at(500, 115), rails: edges }, Shot { direction, push: 30 }).hits
  expect hits.size == 2
  expect hits[0].point.distance_to(first) < 0.01 and hits[1].point.distance_to(second) < 0.01
}

test "two touches are a tie only within 0.005 mm of travel" {
  // These reach the right edge 0.0042 mm and 0.0057 mm before the far one.
  (x, first) = each((900.003, at(964, 6)), (900.004, at(994, 36)))
  course = Course(Counter { ..bare, start: at(x, 100) }, Shot { direction: 45, push: 30 })
  expect course.hits[0].point.distance_to(first) < 0.01
}

test "a head-on hit is harder than a glancing one" {
  // After 74 mm, a speed of 2200 has fallen to about 2060. After 148 mm it's about 1910, of which
  // half is toward the rail.
  expect (Course(bare, Shot { direction: -90, push: 40 }).hits[0].impact - 2060).abs() <= 4
  expect (Course(bare, Shot { direction: -30, push: 40 }).hits[0].impact - 955).abs() <= 4
}

test "a pot that's hit in the middle sends the dish straight back" {
  pot = Rail { from: at(400, 350), to: at(400, 350), radius: 50 }
  course = Course(Counter { ..bare, rails: edges + [pot] }, Shot { direction: 0, push: 30 })
  expect course.hits[0].point.distance_to(at(350, 350)) < 0.01
  expect course.stop().x < 320.0 and course.stop().y == 350.0
}

test "a dish goes four times as far on butter as on marble, and a third as far on sugar" {
  (surface, distance) = each((Surface.butter, 605.0), (Surface.sugar, 50.4))
  spilled = Counter { ..bare, spills: [Spill { surface, center: at(400, 350), radius: 500 }] }
  expect (Course(spilled, Shot { direction: 0, push: 20 }).stop().x - 100.0 - distance).abs() < 1.0
}

test "no shot gets through a rail or off the counter" (shot: Shot) {
  wall = Rail { from: at(500, 0), to: at(500, 460) }
  course = Course(Counter { ..bare, rails: edges + [wall] }, shot)
  expect course.path.all(plate => 36.0 <= plate.x <= 464.0 and 36.0 <= plate.y <= 424.0)
}

test "a plate that hangs over the edge of the mat isn't within the place" {
  expect bare.is_within_place(at(120, 115))
  expect bare.is_within_place(at(120 + 45, 115 + 60))
  expect not bare.is_within_place(at(120 + 46, 115 + 60))
}
