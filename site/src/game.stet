// What's going on at the table. A slide follows from the shot alone, so playing one is only a
// matter of moving `tick` along it.
import storage
import ./rules/course { tick_ms }
import ./rules/guide { Guide }
import ./rules/review { Review }
import ./rules/scores { Scores }
import ./rules/shot { Shot }
import ./rules/slide { Slide }
import ./rules/tables { Table }
import ./rules/vector { Vector }
import ./sound

const opening_shot = Shot { direction: 45, push: 70 }

// A hidden tab gets no frames, so a longer gap than this counts as a pause.
const longest_frame_ms = 100.0

const settling_ms = 6000

pub type Phase = aiming | sliding | reviewing
pub data Try { shot: Shot, stop: Vector }

pub var table = Table.zigzag
pub var shot = opening_shot
pub var phase = Phase.aiming
pub var tick: Size = 0
pub var last_try: Try? = none
pub var has_asked_chef = false
var ms_since_stop: Size = 0

pub live scores = storage.slot("scores", Scores {}, from_text: Scores.from_saved)

pub live counter = @table.counter()
pub live slide = Slide(@counter, @table.recipe, @shot)
pub live guide = Guide(@slide, @table.par)
pub live review = Review(@counter, @slide)
pub live blamed: Size? = if @phase == :reviewing { @review.blamed } else { none }

pub live position = @slide.course.position_at(@tick)
pub live bumps_so_far = @slide.bumps.filter(bump => bump.tick <= @tick)
pub live height = @slide.height_at(@tick)
pub live wobble = @slide.wobble_at(@tick)

// The pictures go on wobbling for a while after the dish stops. That's only for show, since the
// review has been written by then.
pub live motion = @wobble.after(@ms_since_stop, @table.recipe)
  .limited_to(@wobble.combined() * (settling_ms - @ms_since_stop) / settling_ms)

pub fn choose(new_table: Table) {
  if new_table == @table { return }
  aim(opening_shot)
  @table = new_table
  @last_try = none
  @has_asked_chef = false
}

pub fn ask_chef() {
  aim(Shot { ..@shot, direction: @table.chefs_direction })
  @has_asked_chef = true
}

// Aiming always starts from a fresh soufflé, even if one is on its way.
pub fn aim(new_shot: Shot) {
  try_again()
  @shot = new_shot
}

pub fn try_again() {
  @phase = :aiming
  move_to(0)
}

pub fn launch() {
  sound.wake()
  if @phase == :aiming { @phase = :sliding }
}

pub fn go_on() {
  if @phase == :reviewing { try_again() } else { launch() }
}

// Staying at the stop mustn't shake a soufflé that has settled there.
pub fn look_back(to: Size) {
  if @phase == :reviewing and to != @tick { move_to(to) }
}

fn move_to(new_tick: Size) {
  @tick = new_tick
  @ms_since_stop = 0
}

task play {
  run while @phase == :sliding

  var elapsed_ms = 0.0, last_frame = await Window.next_frame()
  while @tick < @slide.course.last_tick() {
    now = await Window.next_frame()
    elapsed_ms += min(now - last_frame, longest_frame_ms)
    last_frame = now
    heard = @bumps_so_far.size
    @tick = (elapsed_ms / F64(tick_ms)).to_int_clamped(0, @slide.course.last_tick())
    for bump in @bumps_so_far[heard..] { sound.play_bump(bump) }
  }

  finish()
}

fn finish() {
  @phase = :reviewing
  @last_try = Try { shot: @shot, stop: @slide.course.stop() }
  (played, stars) = (@table, @review.stars())
  @scores.change(it => it.record(played, stars))
  sound.play_verdict(stars)
}

task settle {
  run while @phase == :reviewing and @tick == @slide.course.last_tick()

  stopped_at = await Window.next_frame()
  while @ms_since_stop < settling_ms {
    now = await Window.next_frame()
    @ms_since_stop = (now - stopped_at).to_int_clamped(0, settling_ms)
  }
}
