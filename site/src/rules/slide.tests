import math { tau }
import ./counter { edges }
import ./tables { Table }
import ./vector { at }
import ./wobble { Swing }

const bare = Counter { start: at(100, 350), place: at(870, 115), rails: edges }

data Wave { start_ms: Int, size: F64 }

// A plain model of a swing, which has no phase. It keeps every kick's own wave, and adds them up.
data Waves { period_ms: Int, all: List<Wave> = [] }

fn Waves.offset(self, ms: F64) -> F64 {
  @all.sum(wave => wave.size * (tau * (ms - F64(wave.start_ms)) / F64(@period_ms)).sin())
}

// Any two moments that are a quarter of a swing apart give the height of its crest.
fn Waves.crest(self) -> F64 { @offset(0.0).hypot(@offset(F64(@period_ms) / 4.0)) }

fn Waves.resize(edit self, crest: F64) {
  factor = if crest == 0.0 { 0.0 } else { crest / @crest() }
  for edit wave in @all { wave.size *= factor }
}

fn Waves.whole_crest(self) -> Int { @crest().round().to_int() else panic("a crest is finite") }

fn Waves.faded(self, ms: Int) -> Waves {
  var waves = self
  waves.resize(F64(@whole_crest() * 8000 / (8000 + ms)))
  waves
}

fn Waves.kicked(self, start_ms: Int, kick: Int) -> Waves {
  var waves = self
  waves.all.push(Wave { start_ms, size: F64(kick) })
  waves.resize(F64(waves.whole_crest()))
  waves
}

// Plays a whole slide from its course's hits alone. It rounds where the rules do, so every figure
// has to be the same.
fn expect_sum_of_waves(counter: Counter, recipe: Recipe, shot: Shot) {
  expect_waves_along(Course(counter, shot), recipe, Slide(counter, recipe, shot))
}

// This knows nothing of pushes, so a pause or a push that changed the wobble would show.
fn expect_waves_along(course: Course, recipe: Recipe, slide: Slide) {
  var sway = Waves { period_ms: recipe.sway_ms }, bob = Waves { period_ms: recipe.bob_ms }
  var height = 10, bumped_ms = 0, bumps = List<(Int, Int, Int)>()
  for tick in 0..course.path.size {
    ms = tick * 5
    if course.hits.first_where(it => it.tick == tick) is some(hit) {
      (sway, bob) = (sway.faded(ms - bumped_ms), bob.faded(ms - bumped_ms))
      before = sway.whole_crest() + bob.whole_crest()
      kick = hit.impact.isqrt() * 3 / 2
      (sway, bob) = (sway.kicked(ms, kick - kick * 3 / 10), bob.kicked(ms, kick * 3 / 10))
      after = sway.whole_crest() + bob.whole_crest()

      var lost = 0
      while lost < height and after > recipe.strength + lost * 10 { lost += 1 }
      if after > recipe.strength {
        sway.resize(F64(sway.whole_crest() * recipe.strength / after))
        bob.resize(F64(recipe.strength - sway.whole_crest()))
      }

      bumps.push((before, after, lost))
      height -= lost
      bumped_ms = ms
    }

    expect slide.height_at(tick) == height
    expect_same_swing(slide.wobble_at(tick).sway, sway.faded(ms - bumped_ms), ms)
    expect_same_swing(slide.wobble_at(tick).bob, bob.faded(ms - bumped_ms), ms)
  }

  expect slide.bumps.map(bump => (Int(bump.before), Int(bump.after), Int(bump.lost))) == bumps
}

fn expect_same_swing(swing: Swing, waves: Waves, ms: Int) {
  expect swing.size == waves.whole_crest()
  expect swing.offset().is_near(waves.offset(F64(ms)), 0.000001)
}

test "at every tick to the stop, the wobble is the sum of every bump's waves" (
  table: Table,
  recipe: Recipe,
  shot: Shot,
) {
  expect_sum_of_waves(table.counter(), table.recipe, shot)
  expect_sum_of_waves(bare, recipe, shot)
}

test "the waves still add up after a soufflé has sunk, and after it's flat" {
  (table, direction) = each((Table.zigzag, 90), (Table.butter, -51), (Table.waltz, -140))
  shot = Shot { direction, push: 100 }
  slide = Slide(table.counter(), table.recipe, shot)
  expect slide.bumps.any(bump => slide.height_at(bump.tick - 1) == 0)
  expect_sum_of_waves(table.counter(), table.recipe, shot)
}

test "through three pushes, the waves add up as if there had been no pause" (
  table: Table,
  recipe: Recipe,
  shots: [Shot; 3],
) {
  counter = table.counter()
  var course = Course.waiting(counter), slide = Slide.waiting(counter, recipe)
  for shot in shots {
    (course, slide) = (course.pushed(counter, shot), slide.pushed(counter, shot))
  }

  expect_waves_along(course, recipe, slide)
}

test "a first push is just the slide that Practice gives" (table: Table, shot: Shot) {
  (counter, recipe) = (table.counter(), table.recipe)
  expect Slide.waiting(counter, recipe).pushed(counter, shot) == Slide(counter, recipe, shot)
}

test "a second push meets the wobble that the first one left" {
  counter = Table.corner.counter()
  first = Slide(counter, :raspberry, Shot { direction: 39, push: 42 })
  both = first.pushed(counter, Shot { direction: -27, push: 66 })
  expect both.course.push_ticks == [0, 552] and both.course.last_tick() == 850
  expect both.wobble_at(552) == first.wobble_at(552) and both.wobble_at(552).combined() == 41
  expect both.bumps.map(bump => "{bump.before} → {bump.after}") == ["0 → 54", "39 → 76", "71 → 17"]
}

// The wobble that each bump would bring if nothing were ever rounded.
fn unrounded_wobbles(slide: Slide) -> List<F64> {
  var sway = Waves { period_ms: slide.recipe.sway_ms }
  var bob = Waves { period_ms: slide.recipe.bob_ms }
  var bumped_ms = 0, wobbles = List<F64>()
  for bump in slide.bumps {
    start_ms = bump.tick * 5
    borne = min(1.0, F64(slide.recipe.strength) / (wobbles.last() else 1.0))
    left = borne * 8000.0 / F64(8000 + start_ms - bumped_ms)
    sway.resize(sway.crest() * left)
    bob.resize(bob.crest() * left)
    sway.all.push(Wave { start_ms, size: F64(bump.kick) * 0.7 })
    bob.all.push(Wave { start_ms, size: F64(bump.kick) * 0.3 })
    wobbles.push(sway.crest() + bob.crest())
    bumped_ms = start_ms
  }

  wobbles
}

// The exact test shares the rules' rounding, so this checks that the rounding does no harm. Over
// every shot at every table, it comes to 8.54 at most, at the critic's with 168° and 87%.
test "rounding never adds up to a centimeter's worth of wobble" (
  table: Table,
  recipe: Recipe,
  shot: Shot,
) {
  for slide in [Slide(table.counter(), table.recipe, shot), Slide(bare, recipe, shot)] {
    for i, expected in unrounded_wobbles(slide) {
      expect (F64(slide.bumps[i].after) - expected).abs() <= min(4.0 * F64(i) + 0.001, 8.6)
    }
  }
}

test "height goes at the very tick of the bump that costs it" {
  slide = Slide(bare, :cheese, Shot { direction: -90, push: 100 })
  first = slide.bumps[0]

  // The impact is about 5445, whose square root is 73, and half as much again is 109. That's 24
  // more than a Gruyère can bear.
  expect (first.before, first.after, first.lost) == (0, 109, 3)
  expect (slide.height_at(first.tick - 1), slide.height_at(first.tick)) == (10, 7)
  expect slide.wobble_at(first.tick - 1).combined() == 0
  expect slide.wobble_at(first.tick).combined() == 85
}

test "a slide with no bumps leaves the soufflé whole and still" {
  slide = Slide(bare, :cheese, Shot { direction: 0, push: 20 })
  expect slide.height_at(275) == 10 and slide.wobble_at(275).combined() == 0
}
