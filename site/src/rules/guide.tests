import ./shot { Shot }
import ./tables { Table }

// The bumps come at ticks 99 and 249.
fn zigzag() -> Slide {
  Slide(Table.zigzag.counter(), :cheese, Shot { direction: 53, push: 76 })
}

test "the beads go from harmful just after a bump to stilling half a sway later" {
  beads = Guide(zigzag(), 2).beads
  expect beads[96 / 6].effect == none
  expect beads[102 / 6].effect == some(:sinks)
  expect beads[222 / 6].effect == some(:calms)
  expect beads[246 / 6].effect == some(:stills)
  expect beads[252 / 6].effect == none
}

test "the guide stops soon after the last bump that it may show" {
  expect (Guide(zigzag(), 1).bumps.size, Guide(zigzag(), 1).last_tick) == (1, 99 + 48)
  expect (Guide(zigzag(), 2).bumps.size, Guide(zigzag(), 2).last_tick) == (2, 249 + 48)
}

test "the guide runs to the stop if the dish has fewer bumps than it may show" {
  expect Guide(zigzag(), 3).last_tick == zigzag().course.last_tick()
}

test "the guide warns of every bump that it passes, if that costs height" (
  table: Table,
  shot: Shot,
) {
  slide = Slide(table.counter(), table.recipe, shot)
  guide = Guide(slide, table.par)
  for bump in slide.bumps.filter(it => it.tick < guide.last_tick and it.lost > 0) {
    expect guide.bumps.has(bump)
    expect effect_for(bump) == :sinks
  }
}

test "the effects change just at their limits" {
  expect effect_of(70, 20, 0) == :stills and effect_of(70, 21, 0) == :calms
  expect effect_of(70, 69, 0) == :calms and effect_of(70, 70, 0) == :keeps
  expect effect_of(70, 71, 0) == :stirs
  expect effect_of(20, 19, 0) == :stills and effect_of(20, 20, 0) == :keeps
  expect effect_of(0, 0, 0) == :keeps and effect_of(0, 1, 0) == :stirs
  expect effect_of(70, 85, steps_lost(10, 85, 85)) == :stirs
  expect effect_of(70, 86, steps_lost(10, 86, 85)) == :sinks
  expect effect_of(70, 86, steps_lost(0, 86, 85)) == :stirs
}
