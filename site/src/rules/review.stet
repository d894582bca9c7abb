// What the diner makes of a slide.
import ./counter { Counter }
import ./slide { Bump, Slide, faded }
import ./souffle { Height, full_height }

// A soufflé with no more wobble than this counts as still.
pub const still_wobble = 20

pub type Stars = Int where 0 <= it <= 3

// The height and the wobble are those that the soufflé has as it stops. `blamed` is a position in
// the slide's bumps.
pub data Review { is_served: Bool, height: Height, wobble: Size, blamed: Size? }

pub fn Review.new(counter: Counter, slide: Slide) -> Review {
  // A dish is served exactly when it stops with its whole plate on the mat, which is within 75 mm
  // of the mat's center. This measure shares nothing with the code.
  spec end = slide.course.path[slide.course.path.size - 1]
  spec across = end.x - counter.place.x
  spec down = end.y - counter.place.y
  claim result.is_served == ((across * across + down * down).sqrt() + 30.0 <= 105.0)

  // The diner receives whatever height remains.
  claim result.height == full_height - slide.bumps.sum(bump => bump.lost)

  // The wobble is the sway plus the bob that the last bump left, as they've faded by the stop.
  claim if slide.bumps.last() is some(last) {
    at_stop = faded(last, slide.course.path.size - 1, slide.recipe)
    result.wobble == at_stop.sway.size + at_stop.bob.size
  } else {
    result.wobble == 0
  }

  // The review blames the bump that added the most wobble, and the earliest of any that tie.
  claim (result.blamed is none) == slide.bumps.is_empty()
  claim if result.blamed is some(blamed) {
    blamed < slide.bumps.size and every i, bump in slide.bumps {
      most = slide.bumps[blamed].after - slide.bumps[blamed].before
      if i < blamed { bump.after - bump.before < most } else { bump.after - bump.before <= most }
    }
  }

  // A fall is never blamed on a bump that calmed the soufflé.
  claim if result.height < full_height {
    result.blamed is some(blamed) and slide.bumps[blamed].after > slide.bumps[blamed].before
  }

  last_tick = slide.course.last_tick()
  Review {
    is_served: counter.is_within_place(slide.course.stop()),
    height: slide.height_at(last_tick),
    wobble: slide.wobble_at(last_tick).combined(),
    blamed: worst_of(slide.bumps),
  }
}

fn worst_of(bumps: [Bump]) -> Size? {
  if bumps.is_empty() { return none }
  var worst: Size = 0
  for i, bump in bumps {
    if bump.added() > bumps[worst].added() { worst = i }
  }

  worst
}

// The first star is for serving it, the second for its full height, and the third for stillness.
pub fn Review.stars(self) -> Stars {
  claim (result >= 1) == @is_served
  claim (result >= 2) == (@is_served and @height == full_height)
  claim (result == 3) == (@is_served and @height == full_height and @wobble <= still_wobble)

  if not @is_served { return 0 }
  if @height < full_height { return 1 }
  if @wobble > still_wobble { 2 } else { 3 }
}
