// Playing a slide back, in either game. A slide follows from its shots alone, so playing one is
// only a matter of moving `tick` along it.
import ./rules/course { tick_ms }
import ./rules/slide { Slide }
import ./sound

// A hidden tab gets no frames, so a longer gap than this counts as a pause.
const longest_frame_ms = 100.0

const settling_ms = 6000

pub type Phase = aiming | sliding | reviewing

pub var phase = Phase.aiming
pub var tick: Size = 0
var ms_since_stop: Size = 0

pub fn aim_from(tick: Size) {
  @phase = :aiming
  move_to(tick)
}

pub fn set_off() {
  sound.wake()
  @phase = :sliding
}

pub fn review_at(tick: Size) {
  @phase = :reviewing
  move_to(tick)
}

// Staying at the stop mustn't shake a soufflé that has settled there.
pub fn look_back(to: Size) {
  if @phase == :reviewing and to != @tick { move_to(to) }
}

fn move_to(tick: Size) {
  @tick = tick
  @ms_since_stop = 0
}

// The dish as it is at `tick`. This also moves it along the slide, once it has set off. The slide
// comes by a function, since a value would be compared with the last one at each aim.
pub helper dish_on(slide: fn() -> Slide, may_settle: Bool, on.stop) {
  pub live position = slide().course.position_at(@tick)
  pub live bumps_so_far = slide().bumps.filter(bump => bump.tick <= @tick)
  pub live height = slide().height_at(@tick)
  pub live wobble = slide().wobble_at(@tick)

  // The pictures go on wobbling for a while after the dish stops. That's only for show, since the
  // review has been written by then.
  pub live motion = @wobble.after(@ms_since_stop, slide().recipe)
    .limited_to(@wobble.combined() * (settling_ms - @ms_since_stop) / settling_ms)

  task play {
    run while @phase == :sliding

    var elapsed_ms = F64(@tick * tick_ms), last_frame = await Window.next_frame()
    while @tick < slide().course.last_tick() {
      now = await Window.next_frame()
      elapsed_ms += min(now - last_frame, longest_frame_ms)
      last_frame = now
      heard = @bumps_so_far.size
      @tick = (elapsed_ms / F64(tick_ms)).to_int_clamped(0, slide().course.last_tick())
      for bump in @bumps_so_far[heard..] { sound.play_bump(bump) }
    }

    @phase = :reviewing
    on.stop()
  }

  task settle {
    run while may_settle and @phase == :reviewing and @tick == slide().course.last_tick()

    stopped_at = await Window.next_frame()
    while @ms_since_stop < settling_ms {
      now = await Window.next_frame()
      @ms_since_stop = (now - stopped_at).to_int_clamped(0, settling_ms)
    }
  }
}
