// The aiming guide, which lays the soufflé's rhythm out along its route. Each bead says what the
// next bump would do if it came just there.
import ./review { still_wobble }
import ./slide { Bump, Slide }
import ./souffle { Height, steps_lost }
import ./vector { Vector }

const ticks_between_beads = 6

// Past the last bump that it shows, the guide only points the way. Judging the rest is the game.
const ticks_past_last_bump = 48

pub type Effect = stills | calms | keeps | stirs | sinks

// Green means that the wobble goes down, and big green that it goes down to stillness. The two
// warnings mean that it goes up, and gray that it stays the same, however small it is.
spec fn is_right_about_wobble(effect: Effect, before: Int, after: Int) -> Bool {
  (effect == :calms) == (still_wobble < after < before)
    and (effect == :stills) == (after < before and after <= still_wobble)
    and (effect == :keeps) == (after == before)
    and (effect == :stirs or effect == :sinks) == (after > before)
}

pub fn effect_for(bump: Bump) -> Effect {
  // A bump is marked as costing height exactly when height is lost at it.
  claim (result == :sinks) == (bump.lost > 0)
  claim (result == :stirs) == (bump.lost == 0 and bump.after > bump.before)
  claim if bump.lost == 0 { is_right_about_wobble(result, bump.before, bump.after) }

  effect_of(bump.before, bump.after, bump.lost)
}

fn effect_of(before: Size, after: Size, lost: Height) -> Effect {
  if lost > 0 { return :sinks }
  if after > before { return :stirs }
  if after == before { return :keeps }
  if after > still_wobble { :calms } else { :stills }
}

// A bead has no effect before the journey's first bump, or after the last one that the guide shows.
pub data Bead { position: Vector, effect: Effect? }

// A guide to a slide's latest push. The first `behind` of its bumps came in earlier pushes, and the
// rest are the forecast.
pub data Guide { bumps: List<Bump>, behind: Size, last_tick: Size, beads: List<Bead> }

pub fn Guide.new(slide: Slide, most_bumps: Size) -> Guide {
  spec pushed_at = slide.course.push_ticks.last() else 0
  claim result.behind <= slide.bumps.size
  claim every i, bump in slide.bumps { (bump.tick <= pushed_at) == (i < result.behind) }

  // The forecast is the push's own first bumps, and the guide passes no bump without showing it.
  spec shown = result.behind + most_bumps
  claim identical(result.bumps, slide.bumps[..min(shown, slide.bumps.size)])
  claim every i, bump in slide.bumps { (bump.tick <= result.last_tick) == (i < shown) }

  // The beads lie along the dish's real route, and each has the effect for its own spot.
  claim pushed_at <= result.last_tick <= slide.course.last_tick()
  claim result.beads.size == (result.last_tick - pushed_at).ceil_div(ticks_between_beads)
  claim every i, bead in result.beads {
    tick = pushed_at + i * ticks_between_beads
    identical(bead.position, slide.course.path[tick])
      and bead.effect == effect_at(slide, result.bumps, tick)
  }

  first_tick = slide.course.latest_push_tick()
  behind = slide.bumps.find_where(bump => bump.tick > first_tick) else slide.bumps.size
  bumps = slide.bumps[..min(behind + most_bumps, slide.bumps.size)]
  last_tick = horizon(slide, behind + most_bumps)
  var beads = List<Bead>()
  for tick in first_tick..last_tick by ticks_between_beads {
    beads.push(Bead {
      position: slide.course.position_at(tick),
      effect: effect_at(slide, bumps, tick),
    })
  }

  Guide { bumps, behind, last_tick, beads }
}

// The guide ends just before the first bump that it doesn't show, if not sooner.
fn horizon(slide: Slide, most_bumps: Size) -> Size {
  end = slide.bumps.get(most_bumps).map(hidden => hidden.tick - 1) else slide.course.last_tick()
  last_shown = slide.bumps.get(most_bumps - 1) else return end
  min(max(last_shown.tick, slide.course.latest_push_tick()) + ticks_past_last_bump, end)
}

fn effect_at(slide: Slide, bumps: [Bump], tick: Size) -> Effect? {
  // A bead is colored exactly when there's a bump behind it, and another to come.
  claim (result is not none) == (bumps.any(bump => bump.tick > tick) and bumps[0].tick <= tick)

  // A bead warns of a loss exactly when the next bump, if it came here, would be more than the
  // soufflé bears, and there's still height to lose.
  claim if result is some(effect) and bumps.first_where(bump => bump.tick > tick) is some(coming) {
    is_too_much = slide.wobble_at(tick).kicked(coming.kick).combined() > slide.recipe.strength
    (effect == :sinks) == (is_too_much and slide.height_at(tick) > 0)
  }

  // It's true to what that bump would do to the wobble.
  claim if result is some(effect) and bumps.first_where(bump => bump.tick > tick) is some(coming) {
    met = slide.wobble_at(tick)
    is_right_about_wobble(effect, met.combined(), met.kicked(coming.kick).combined())
  }

  next = try bumps.find_where(bump => bump.tick > tick)
  if next == 0 { return none }
  wobble = slide.wobble_at(tick)
  after = wobble.kicked(bumps[next].kick).combined()
  lost = steps_lost(slide.height_at(tick), after, slide.recipe.strength)
  effect_of(wobble.combined(), after, lost)
}
