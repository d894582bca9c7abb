// Where a pushed dish goes. The whole course is worked out at once, in fixed ticks, so a shot
// always ends the same way however fast the screen is drawn.
import ./counter { Counter, plate_radius }
import ./shot { Shot }
import ./vector { Vector }

pub const tick_ms = 5

// Speeds are in thousandths of a millimeter for each tick.
const speed_per_push = 55

// No push lasts longer than this, even the hardest on nothing but butter.
const most_ticks_per_push = 5500

pub const most_pushes = 3
pub const most_ticks = most_pushes * most_ticks_per_push

// A head-on hit costs this much of the dish's speed, and a glancing one costs less.
const head_on_loss_percent = 8

// Rails that a plate would reach within this many millimeters are touched at the same moment. It's
// far more than last_clear can be out by, so that rounding doesn't decide a tie.
const touching_distance = 0.005

// A few bounces off pots can magnify an error a million times, so a touch is found far more exactly
// than anyone could see. This many halvings leave less than a ten-billionth of a millimeter.
const halvings = 36

// The dish touches a rail at `point`, while moving straight at it with the speed `impact`.
pub data Hit { tick: Size, point: Vector, impact: Size }

// The path has the dish's position at every tick, from the first push until the last one stops.
// No ticks pass between pushes, so each of `push_ticks` is also that of the stop before it.
pub type Course {
  pub readonly path: List<Vector>,
  pub readonly hits: List<Hit>,
  pub readonly push_ticks: List<Size>,
}
  claim @push_ticks.size <= most_pushes
  claim 0 < @path.size <= @push_ticks.size * most_ticks_per_push + 1
  claim every tick in @push_ticks { tick < @path.size }
  claim every hit in @hits { hit.tick < @path.size }
  // The hits come after the first push, in order of time, and no two share a tick.
  claim every hit in @hits { hit.tick > 0 }
  claim every later, hit in @hits {
    every earlier in 0..later { @hits[earlier].tick < hit.tick }
  }

pub fn Course.last_tick(self) -> Size { @path.size - 1 }
pub fn Course.position_at(self, tick: Size) -> Vector { @path[min(tick, @last_tick())] }
pub fn Course.stop(self) -> Vector { @path[@last_tick()] }
pub fn Course.latest_push_tick(self) -> Size { @push_ticks.last() else 0 }

// The course of a dish that hasn't been pushed yet.
pub fn Course.waiting(counter: Counter) -> Course {
  Course { path: [counter.start], hits: [], push_ticks: [] }
}

pub fn Course.pushed(self, counter: Counter, shot: Shot) -> Course {
  require @push_ticks.size < most_pushes

  // What has happened stays as it was, and the push comes at the very tick of the stop.
  claim identical(result.path[..@path.size], @path[..])
  claim identical(result.hits[..@hits.size], @hits[..])
  claim result.push_ticks == @push_ticks + [@last_tick()]

  // From there, the dish goes just as one would that had started where this one lies.
  spec fresh = Course(Counter { ..counter, start: @stop() }, shot)
  claim result.path.size == @last_tick() + fresh.path.size
  claim every tick, plate in fresh.path { identical(result.path[@last_tick() + tick], plate) }
  claim result.hits.size == @hits.size + fresh.hits.size
  claim every i, hit in fresh.hits {
    same = result.hits[@hits.size + i]
    same.tick == @last_tick() + hit.tick
      and identical(same.point, hit.point)
      and same.impact == hit.impact
  }

  claim if every plate in @path { counter.is_clear(plate) } {
    every plate in result.path { counter.is_clear(plate) }
  }

  onward = Course(Counter { ..counter, start: @stop() }, shot)
  Course {
    path: copy @path + onward.path[1..],
    hits: copy @hits + onward.hits.map(hit => Hit { ..hit, tick: @last_tick() + hit.tick }),
    push_ticks: copy @push_ticks + [@last_tick()],
  }
}

// What's left of a push at a tick, once each surface crossed and each rail hit has had its share.
spec fn speed_left(counter: Counter, shot: Shot, path: [Vector], hits: [Hit], tick: Int) -> Int {
  require 0 <= tick < path.size

  shot.push * speed_per_push
    - path[1..tick + 1].sum(plate => counter.surface_at(plate).drag)
    - hits.sum(hit => if hit.tick <= tick { hit.impact * head_on_loss_percent / 100 } else { 0 })
}

pub fn Course.new(counter: Counter, shot: Shot) -> Course {
  // Every dish comes to a stop, and is never inside a rail on the way.
  claim terminates
  claim result.push_ticks == [0] and result.last_tick() <= most_ticks_per_push
  claim if counter.is_clear(counter.start) {
    every plate in result.path { counter.is_clear(plate) }
  }

  // The course begins at the start, and ends at the first tick at which the speed is all gone.
  claim identical(result.path[0], counter.start)
  claim speed_left(counter, shot, result.path, result.hits, result.path.size - 1) <= 0
  claim every tick in 0..result.path.size - 1 {
    speed_left(counter, shot, result.path, result.hits, tick) > 0
  }

  var position = counter.start, heading = Vector.toward(F64(shot.direction))
  var speed: Int = shot.push * speed_per_push
  var path: List<Vector> = [position], hits = List<Hit>()
  while speed > 0 {
    invariant path.size > 0 and path.size - 1 + max(speed, 0) <= most_ticks_per_push
    invariant every hit in hits { hit.tick < path.size }

    // `speed` is what the path and the hits so far have left,
    invariant speed == speed_left(counter, shot, path, hits, path.size - 1)

    // and the dish was still moving at each tick before this one.
    invariant every tick in 0..path.size - 1 { speed_left(counter, shot, path, hits, tick) > 0 }

    ahead = position + heading * (F64(speed) / 1000.0)
    if counter.rail_at(ahead) is some(rail_ahead) {
      position = last_clear(counter, position, ahead)

      // A whole step can reach a rail beyond the one that's touched first, so look only just ahead.
      // If that's already clear, the plate has barely grazed the rail that the step found.
      rail = counter.rail_at(position + heading * touching_distance) else rail_ahead
      away = position - rail.nearest(position)
      normal = away / away.length()
      squareness = -heading.dot(normal)
      impact = (F64(speed) * squareness).round().to_int_clamped(0, speed)
      hits.push(Hit { tick: path.size, point: position - normal * plate_radius, impact })
      heading += normal * (2.0 * squareness)
      speed -= impact * head_on_loss_percent / 100
    } else {
      position = ahead
    }

    path.push(position)
    speed -= counter.surface_at(position).drag
  }

  Course { path, hits, push_ticks: [0] }
}

// Finds where a plate first touches a rail, by halving the gap between two of its positions.
fn last_clear(counter: Counter, from: Vector, to: Vector) -> Vector {
  claim if counter.is_clear(from) { counter.is_clear(result) }

  var clear = from, blocked = to
  for _ in 0..halvings {
    middle = (clear + blocked) / 2.0
    if counter.is_clear(middle) { clear = middle } else { blocked = middle }
  }

  clear
}
