// What a course does to the soufflé that rides it. A slide is the whole journey, however many
// pushes that takes.
import ./counter { Counter }
import ./course { Course, Hit, most_pushes, most_ticks, tick_ms }
import ./shot { Shot }
import ./souffle { Height, Recipe, full_height, steps_lost, wobble_per_step }
import ./vector { Vector }
import ./wobble { Wobble }

// `before` and `after` are the combined wobble on either side of the bump. `left` is the motion
// that goes on, once any sinking has soaked up the excess.
pub data Bump {
  tick: Size,
  point: Vector,
  kick: Size,
  before: Size,
  after: Size,
  lost: Height,
  left: Wobble,
}

// This is negative for a bump that calmed the soufflé.
pub fn Bump.added(self) -> Int { @after - @before }

pub type Slide {
  pub readonly recipe: Recipe,
  pub readonly course: Course,
  pub readonly bumps: List<Bump>,
}
  // Height is lost only when the combined wobble exceeds the soufflé's strength.
  claim every bump in @bumps {
    if bump.lost > 0 { bump.after > @recipe.strength }
  }
  // Nobody is punished for a bump that calmed the soufflé, or for more height than it had.
  claim every bump in @bumps {
    if bump.after <= bump.before { bump.lost == 0 }
  }
  claim @bumps.sum(bump => bump.lost) <= full_height
  // Every bump comes before the stop, and leaves no more wobble than the soufflé can bear.
  claim every bump in @bumps { bump.left.combined() <= @recipe.strength }
  claim every bump in @bumps { bump.tick <= @course.last_tick() }
  // There's one bump for each hit, with its time, its place and a kick that goes by its impact.
  claim @bumps.size == @course.hits.size
  claim every i, bump in @bumps { comes_from(bump, @course.hits[i]) }
  // Each bump meets what's left of the one before, and adds its kick to that.
  claim every i, bump in @bumps { shakes(bump, wobble_met(@bumps, i, @recipe), @recipe) }
  // Each bump costs a step for each ten too many, or part of ten, or else all the height that's
  // left.
  claim every i, bump in @bumps {
    excess = max(bump.after - @recipe.strength, 0)
    height = full_height - @bumps[..i].sum(earlier => earlier.lost)
    bump.lost == min((excess + wobble_per_step - 1) / wobble_per_step, height)
  }

spec fn comes_from(bump: Bump, hit: Hit) -> Bool {
  bump.tick == hit.tick
    and identical(bump.point, hit.point)
    and bump.kick == hit.impact.isqrt() * 3 / 2
}

// What a bump left, as it has faded and swung on by a later tick.
pub spec fn faded(bump: Bump, tick: Size, recipe: Recipe) -> Wobble {
  require bump.tick <= tick <= most_ticks

  bump.left.after((tick - bump.tick) * tick_ms, recipe)
}

// The first bump finds the soufflé still.
spec fn wobble_met(bumps: [Bump], i: Int, recipe: Recipe) -> Wobble {
  require 0 <= i < bumps.size
  require i == 0 or bumps[i - 1].tick <= bumps[i].tick <= most_ticks

  if i == 0 { Wobble {} } else { faded(bumps[i - 1], bumps[i].tick, recipe) }
}

spec fn shakes(bump: Bump, met: Wobble, recipe: Recipe) -> Bool {
  shaken = met.kicked(bump.kick)
  bump.before == met.combined()
    and bump.after == shaken.combined()
    and identical(bump.left, shaken.limited_to(recipe.strength))
}

pub fn Slide.new(counter: Counter, recipe: Recipe, shot: Shot) -> Slide {
  claim result.recipe == recipe and identical(result.course, Course(counter, shot))

  Slide.waiting(counter, recipe).carried_along(Course(counter, shot))
}

pub fn Slide.waiting(counter: Counter, recipe: Recipe) -> Slide {
  Slide { recipe, course: Course.waiting(counter), bumps: [] }
}

pub fn Slide.pushed(self, counter: Counter, shot: Shot) -> Slide {
  require @course.push_ticks.size < most_pushes
  claim result.recipe == @recipe and identical(result.course, @course.pushed(counter, shot))

  // The earlier bumps keep their numbers and their figures, and the new ones come after the stop.
  claim identical(result.bumps[..@bumps.size], @bumps[..])
  claim every i, bump in result.bumps { (bump.tick <= @course.last_tick()) == (i < @bumps.size) }

  // Another push never wins height back.
  claim result.height_at(result.course.last_tick()) <= @height_at(@course.last_tick())

  @carried_along(@course.pushed(counter, shot))
}

// Takes the soufflé on along a course that begins with its own.
fn Slide.carried_along(self, course: Course) -> Slide {
  proved require @bumps.size <= course.hits.size
  proved require every i, bump in @bumps { comes_from(bump, course.hits[i]) }
  claim result.recipe == @recipe and identical(result.course, course)
  claim identical(result.bumps[..@bumps.size], @bumps[..])

  var bumps = copy @bumps, height: Height = full_height - @bumps.sum(bump => bump.lost)
  for hit in course.hits[@bumps.size..] {
    invariant height == full_height - bumps.sum(earlier => earlier.lost)
    invariant every earlier in bumps { earlier.left.combined() <= @recipe.strength }

    bump = take_hit(hit, wobble_from(bumps, hit.tick, @recipe), height, @recipe)
    height -= bump.lost
    bumps.push(bump)
  }

  Slide { recipe: @recipe, course, bumps }
}

fn take_hit(hit: Hit, wobble: Wobble, height: Height, recipe: Recipe) -> Bump {
  kick = kick_from(hit.impact)
  shaken = wobble.kicked(kick)
  Bump {
    tick: hit.tick,
    point: hit.point,
    kick,
    before: wobble.combined(),
    after: shaken.combined(),
    lost: steps_lost(height, shaken.combined(), recipe.strength),
    left: shaken.limited_to(recipe.strength),
  }
}

// The rails are padded, so four times the impact is only twice the kick. That leaves a dish that
// has slowed down enough of a kick to cancel an earlier one.
fn kick_from(impact: Size) -> Size { impact.isqrt() * 3 / 2 }

fn wobble_from(bumps: [Bump], tick: Size, recipe: Recipe) -> Wobble {
  claim if every bump in bumps { bump.left.sway.size + bump.left.bob.size <= recipe.strength } {
    result.combined() <= recipe.strength
  }

  latest = bumps.last_where(bump => bump.tick <= tick) else return Wobble {}
  latest.left.after((tick - latest.tick) * tick_ms, recipe)
}

pub fn Slide.wobble_at(self, tick: Size) -> Wobble {
  // The soufflé is still until its first bump, and then has what's left of the latest.
  claim if every bump in @bumps { tick < bump.tick } { identical(result, Wobble {}) }
  claim every i, bump in @bumps {
    is_latest = bump.tick <= tick and (i == @bumps.size - 1 or tick < @bumps[i + 1].tick)
    if is_latest and tick <= @course.last_tick() { identical(result, faded(bump, tick, @recipe)) }
  }

  // It never rides along with more wobble than it can bear.
  claim result.combined() <= @recipe.strength

  wobble_from(@bumps, tick, @recipe)
}

pub fn Slide.height_at(self, tick: Size) -> Height {
  full_height - @bumps.sum(bump => if bump.tick <= tick { bump.lost } else { 0 })
}

// A soufflé sets out whole, and each bump's loss shows at that bump's very tick.
pub proof fn height_goes_at_its_bump(slide: Slide) {
  claim slide.height_at(0) == full_height
  claim every i, bump in slide.bumps {
    slide.height_at(bump.tick) == slide.height_at(bump.tick - 1) - bump.lost
  } by {
    heights_around(slide, i)
  }
}

pub proof fn height_never_returns(slide: Slide, earlier: Size, later: Size) {
  claim if earlier <= later { slide.height_at(later) <= slide.height_at(earlier) }
}

pub proof fn only_too_much_wobble_costs_height(slide: Slide, earlier: Size, later: Size) {
  claim if slide.height_at(later) < slide.height_at(earlier) {
    any bump in slide.bumps {
      earlier < bump.tick <= later and bump.after > slide.recipe.strength
    }
  }
}

// No soufflé gets away with too much wobble, so long as it has any height to lose.
pub proof fn too_much_wobble_always_costs_height(slide: Slide) {
  claim every i, bump in slide.bumps {
    if bump.after > slide.recipe.strength and slide.height_at(bump.tick - 1) > 0 {
      slide.height_at(bump.tick) < slide.height_at(bump.tick - 1)
    }
  } by {
    heights_around(slide, i)
  }
}

// Since the bumps are in order of time, going by their ticks is the same as going along the list.
proof fn heights_around(slide: Slide, i: Int) {
  require 0 <= i < slide.bumps.size
  claim slide.height_at(slide.bumps[i].tick - 1)
    == full_height - slide.bumps[..i].sum(bump => bump.lost)
  claim slide.height_at(slide.bumps[i].tick)
    == slide.height_at(slide.bumps[i].tick - 1) - slide.bumps[i].lost

  lost_so_far(slide.bumps, i, slide.bumps[i].tick - 1)
  lost_so_far(slide.bumps, i + 1, slide.bumps[i].tick)
}

proof fn lost_so_far(bumps: [Bump], count: Int, tick: Size) {
  require 0 <= count <= bumps.size
  require every i, bump in bumps { (bump.tick <= tick) == (i < count) }
  claim bumps.sum(bump => if bump.tick <= tick { bump.lost } else { 0 })
    == bumps[..count].sum(bump => bump.lost)
}
