import ./shot { Shot }
import ./tables { Table }

test "there's room for every loss, and its label names its bump" (table: Table, shot: Shot) {
  slide = Slide(table.counter(), table.recipe, shot)
  var expected = List<Text>()
  for i, bump in slide.bumps {
    lost = slide.height_at(bump.tick - 1) - slide.height_at(bump.tick)
    if lost > 0 { expected.push("{i + 1}: −{lost} cm") }
  }

  expect loss_labels(slide, each(1.0, 1.6)).map(label => label.text) == expected
}
