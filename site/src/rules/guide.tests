import ./shot { Direction, Push, Shot }
import ./tables { Table }

// The bumps come at ticks 99 and 249.
fn zigzag() -> Slide {
  Slide(Table.zigzag.counter(), :cheese, Shot { direction: 53, push: 76 })
}

test "the beads go from harmful just after a bump to stilling half a sway later" {
  beads = Guide(zigzag(), 2).beads
  expect beads[96 / 6].effect == none
  expect beads[102 / 6].effect == some(:sinks)
  expect beads[222 / 6].effect == some(:calms)
  expect beads[246 / 6].effect == some(:stills)
  expect beads[252 / 6].effect == none
}

test "the guide stops soon after the last bump that it may show" {
  expect (Guide(zigzag(), 1).bumps.size, Guide(zigzag(), 1).last_tick) == (1, 99 + 48)
  expect (Guide(zigzag(), 2).bumps.size, Guide(zigzag(), 2).last_tick) == (2, 249 + 48)
}

test "the guide runs to the stop if the dish has fewer bumps than it may show" {
  expect Guide(zigzag(), 3).last_tick == zigzag().course.last_tick()
}

test "the guide warns of every bump that it passes, if that costs height" (
  table: Table,
  shot: Shot,
) {
  slide = Slide(table.counter(), table.recipe, shot)
  guide = Guide(slide, table.par)
  for bump in slide.bumps.filter(it => it.tick < guide.last_tick and it.lost > 0) {
    expect guide.bumps.has(bump)
    expect effect_for(bump) == :sinks
  }
}

test "the effects change just at their limits" {
  expect effect_of(70, 20, 0) == :stills and effect_of(70, 21, 0) == :calms
  expect effect_of(70, 69, 0) == :calms and effect_of(70, 70, 0) == :keeps
  expect effect_of(70, 71, 0) == :stirs
  expect effect_of(20, 19, 0) == :stills and effect_of(20, 20, 0) == :keeps
  expect effect_of(0, 0, 0) == :keeps and effect_of(0, 1, 0) == :stirs
  expect effect_of(70, 85, steps_lost(10, 85, 85)) == :stirs
  expect effect_of(70, 86, steps_lost(10, 86, 85)) == :sinks
  expect effect_of(70, 86, steps_lost(0, 86, 85)) == :stirs
}

fn second_push_at_corner(direction: Direction, push: Push) -> Slide {
  first = Slide(Table.corner.counter(), :raspberry, Shot { direction: 39, push: 42 })
  first.pushed(Table.corner.counter(), Shot { direction, push })
}

test "after a bump, the next push's beads are colored from the dish to the last bump forecast" {
  slide = second_push_at_corner(-27, 66)
  guide = Guide(slide, 2)
  expect guide.behind == 1 and guide.bumps.map(bump => bump.after) == [54, 76, 17]
  expect guide.beads[0].position == slide.course.path[552]
  for i, bead in guide.beads {
    expect (bead.effect is not none) == (552 + i * 6 < guide.bumps[2].tick)
  }
}

test "a later push that will touch no rail has no colored beads" {
  guide = Guide(second_push_at_corner(180, 10), 2)
  expect guide.bumps.size == guide.behind and not guide.beads.is_empty()
  expect guide.beads.all(bead => bead.effect is none)
}

test "if there's been no bump, a later push's beads are plain until its first" {
  counter = Table.zigzag.counter()
  first = Slide(counter, :cheese, Shot { direction: 0, push: 10 })
  guide = Guide(first.pushed(counter, Shot { direction: 90, push: 60 }), 2)
  expect guide.behind == 0 and guide.bumps.size == 2
  for i, bead in guide.beads {
    tick = first.course.last_tick() + i * 6
    expect (bead.effect is not none) == (guide.bumps[0].tick <= tick < guide.bumps[1].tick)
  }
}
