import ./shot { Shot }
import ./souffle { Recipe }
import ./tables { Table }

test "there's room for every loss, and its label names its bump" (table: Table, shot: Shot) {
  slide = Slide(table.counter(), table.recipe, shot)
  var expected = List<Text>()
  for i, bump in slide.bumps {
    lost = slide.height_at(bump.tick - 1) - slide.height_at(bump.tick)
    if lost > 0 { expected.push("{i + 1}: −{lost} cm") }
  }

  expect loss_labels(slide, each(1.0, 1.6)).map(label => label.text) == expected
}

test "each label stands as near its own bump as there's room" (table: Table, shot: Shot) {
  (slide, scale) = (Slide(table.counter(), table.recipe, shot), each(1.0, 1.6))
  labels = loss_labels(slide, scale)
  for i, bump in slide.bumps.filter(it => it.lost > 0) {
    // Nearness is measured from a third of the way to the plate's center.
    best = (bump.point * 2.0 + slide.course.path[bump.tick]) / 3.0
    area = labels[i].area
    reach = at(area.right, area.bottom) - area.center()
    taken = slide.bumps.map(it => badge_area(it.point, scale))
      + [dish_area(slide.course.stop())]
      + labels[..i].map(label => label.area)
    for row in 0..100 {
      for column in 0..100 {
        spot = at(-20.0 + 10.4 * F64(column), -160.0 + 6.4 * F64(row))

        // The margins keep rounding from deciding a tie, or an exact fit.
        if spot.distance_to(best) < area.center().distance_to(best) - 0.000001 {
          expect not is_free(Area.around(spot, reach * 1.000001), taken)
        }
      }
    }
  }
}

fn expect_room_in_journey(table: Table, recipe: Recipe, shots: [Shot]) {
  var slide = Slide.waiting(table.counter(), recipe)
  for shot in shots { slide = slide.pushed(table.counter(), shot) }
  pushes = slide.course.push_ticks.map(tick => slide.course.path[tick])
  labels = loss_labels(slide, 1.6, pushes: pushes)
  expect labels.size == slide.bumps.count(bump => bump.lost > 0)
}

test "there's room for every loss in a journey of three pushes" (
  table: Table,
  recipe: Recipe,
  shots: [Shot; 3],
) {
  expect_room_in_journey(table, recipe, shots)
}

// Of a million drawn journeys, these had the most labels, the farthest one and the most bumps.
test "there's room for every loss on the most crowded journeys" {
  (table, recipe, shots) = each(
    (Table.critic, Recipe.chocolate, [(-27, 98), (61, 76), (118, 65)]),
    (Table.pots, Recipe.blueberry, [(60, 91), (-129, 59), (55, 94)]),
    (Table.pots, Recipe.chocolate, [(-15, 99), (136, 100), (135, 100)]),
  )
  expect_room_in_journey(table, recipe, shots.map(((direction, push)) => Shot { direction, push }))
}
