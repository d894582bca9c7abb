import math { tau }
import ./counter { edges }
import ./vector { at }

const bare = Counter { start: at(100, 350), place: at(870, 115), rails: edges }

// A plain model of a swing, which plays every kick's wave out in full and watches for the crest of
// their sum. Between bumps, each wave fades as the rules say.
fn crest(bumps: [Bump], share: F64, period_ms: Int) -> F64 {
  var highest = 0.0
  for ms in 0..period_ms by 5 {
    var offset = 0.0, previous = 0
    for bump in bumps {
      offset *= 8000.0 / F64(8000 + (bump.tick - previous) * 5)
      offset += F64(bump.kick) * share * (tau * F64(ms - bump.tick * 5) / F64(period_ms)).sin()
      previous = bump.tick
    }

    highest = max(highest, offset)
  }

  highest
}

test "until it sinks, the wobble is the sum of every bump's waves" (shot: Shot, recipe: Recipe) {
  bumps = Slide(bare, recipe, shot).bumps
  for i, bump in bumps {
    expected = crest(bumps[..=i], 0.7, recipe.sway_ms) + crest(bumps[..=i], 0.3, recipe.bob_ms)

    // At each bump the rules round both swings three times, and the model doesn't.
    expect (F64(bump.after) - expected).abs() <= 5.0 * F64(i) + 0.5
    if bump.lost > 0 { break }
  }
}

test "height goes at the very tick of the bump that costs it" {
  slide = Slide(bare, :cheese, Shot { direction: -90, push: 100 })
  first = slide.bumps[0]

  // The impact is about 5445, whose square root is 73, and half as much again is 109. That's 24
  // more than a Gruyère can bear.
  expect (first.before, first.after, first.lost) == (0, 109, 3)
  expect (slide.height_at(first.tick - 1), slide.height_at(first.tick)) == (10, 7)
  expect slide.wobble_at(first.tick - 1).combined() == 0
  expect slide.wobble_at(first.tick).combined() == 85
}

test "a slide with no bumps leaves the soufflé whole and still" {
  slide = Slide(bare, :cheese, Shot { direction: 0, push: 20 })
  expect slide.height_at(275) == 10 and slide.wobble_at(275).combined() == 0
}
