import ./review { Review }
import ./shot { Push, Shot }
import ./slide { Slide }

test "the chef's direction earns three stars at par, with room for error in the push" {
  table = each(Table.all)
  var perfect = 0
  for push in 10..=100 {
    slide = Slide(table.counter(), table.recipe, Shot { direction: table.chefs_direction, push })
    if Review(table.counter(), slide).stars() == 3 and slide.bumps.size == table.par {
      perfect += 1
    }
  }

  expect perfect >= 3
}

test "every dish starts clear of the rails, and outside the place" {
  counter = each(Table.all).counter()
  expect counter.is_clear(counter.start) and not counter.is_within_place(counter.start)
}

test "no table can be reached in a straight line" {
  counter = each(Table.all).counter()
  for direction in -179..=180 {
    var plate = counter.start
    while counter.is_clear(plate) {
      expect not counter.is_within_place(plate)
      plate += Vector.toward(F64(direction)) * 4.0
    }
  }
}

test "no shot leaves the counter" (table: Table, shot: Shot) {
  path = Slide(table.counter(), table.recipe, shot).course.path
  expect path.all(plate => 0.0 < plate.x < 1000.0 and 0.0 < plate.y < 460.0)
}
