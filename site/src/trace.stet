// The trace: a chart of the wobble through time, and a list of what each bump did.
//
// Distances across the chart are percentages and heights are pixels, so that it can stretch to any
// width without stretching its lettering.
import browser
import ./game
import ./keys
import ./playback
import ./route { BumpBadge, PushBadge }
import ./rules/course { tick_ms }
import ./rules/marks { stacked }
import ./rules/review { still_wobble }
import ./rules/slide { Bump }
import ./rules/wobble { Swing, Wobble }

const ticks_per_second = 1000 / tick_ms
const floor_y = 88.0
const chart_height = 64.0
const pushes_y = 32.0
const waves_y = 110.0
const most_times = 9

// While the player aims, the trace sees as far ahead as the guide does.
live last_tick: Size = match playback.phase {
  :aiming => game.guide.last_tick
  :sliding => playback.tick
  :reviewing => game.slide.course.last_tick()
}

live bumps = match playback.phase {
  :aiming => game.guide.bumps
  :sliding => game.dish.bumps_so_far
  :reviewing => game.slide.bumps
}

live pushes_played = game.slide.course.push_ticks.size
  - if playback.phase == :aiming { 1 } else { 0 }

live widest_tick = if playback.phase == :aiming {
  @last_tick
} else {
  game.slide.course.last_tick()
}

live seconds = max(3, @widest_tick.ceil_div(ticks_per_second))

// A journey can last nearly half a minute, which leaves no room on a phone to name every second.
live seconds_between_times = @seconds.ceil_div(most_times)

live most_wobble = max(110, @bumps.map(bump => bump.after).max() else 0)

fn percent_across(tick: Int) -> F64 { F64(tick) * 100.0 / F64(@seconds * ticks_per_second) }
fn x_of(tick: Int) -> Text { percent_across(tick).to_fixed(2) }

// Past either end of the slide, this is that end.
fn tick_under(event: PointerEvent) -> Size {
  (event.x / event.width * F64(@seconds * ticks_per_second)).round().to_int_clamped(0, @last_tick)
}

fn y_of(wobble: Int) -> Text {
  (floor_y - chart_height * F64(wobble) / F64(@most_wobble)).to_fixed(1)
}

pub view Trace() {
  <section class="trace panel" aria-label="Trace">
    <div class="chart">
      <Labels/>
      <div class="plot">
        <Plot/>
        if playback.phase == :reviewing { <ReplaySlider/> }
      </div>
    </div>
    if playback.phase == :aiming {
      <Account title="Forecast" from={@pushes_played} to={@pushes_played + 1}/>
    }
    if @pushes_played > 0 { <Account title="Trace" from={0} to={@pushes_played}/> }
  </section>
}

// Counting from 0. A bump at the very tick of a stop belongs to the push that's ending.
fn push_of(bump: Bump) -> Int {
  game.slide.course.push_ticks.count(tick => tick < bump.tick) - 1
}

// Lists the bumps of the pushes in `from..to`.
view Account(title: Str, from: Int, to: Int) {
  <div class="account">
    <h2>{title}</h2>
    <ol>
      for push in from..to {
        if game.is_journey { <li class="push">"Push {push + 1}"</li> }
        for i, bump in @bumps key i {
          if push_of(bump) == push { <Entry index={i} bump={bump}/> }
        }
      }
    </ol>
    if not @bumps.any(bump => push_of(bump) < to) {
      <p>"No bumps, so no wobble."</p>
    } else if not @bumps.any(bump => push_of(bump) >= from) {
      <p>"No more bumps."</p>
    }
  </div>
}

view Labels() {
  live strength = game.recipe.strength

  <svg class="labels" aria-hidden="true">
    <text class="wobble" y="10">"wobble"</text>
    <text class="limit" y={y_of(@strength)}>"bears {@strength}"</text>
    <text class="still" y={y_of(still_wobble)}>"still {still_wobble}"</text>
    <text class="sway" y={waves_y - 7.0}>"sway"</text>
    <text class="bob" y={waves_y + 7.0}>"bob"</text>
  </svg>
}

view Plot() {
  live limit_y = y_of(game.recipe.strength)

  <svg role="img" aria-label="A chart of the wobble through time">
    for second in 1..=@seconds {
      x = x_of(second * ticks_per_second)
      <line class="second" x1="{x}%" x2="{x}%" y2="100%"/>
      if second % @seconds_between_times == 0 {
        <text class="time" x="{x}%" dx="-4" y="126">"{second} s"</text>
      }
    }
    <svg viewBox="0 0 100 132" preserveAspectRatio="none">
      <path class="envelope" d={envelope()}/>
      <polyline class="wave sway" points={wave(wobble => wobble.sway)}/>
      <polyline class="wave bob" points={wave(wobble => wobble.bob)}/>
    </svg>
    <line class="level limit" x2="100%" y1={@limit_y} y2={@limit_y}/>
    <line class="level still" x2="100%" y1={y_of(still_wobble)} y2={y_of(still_wobble)}/>
    for index, tick in game.marked_pushes key index {
      // The first is moved over, to keep clear of the chart's labels.
      shift = if tick == 0 { 12 } else { 0 }
      <svg class="push-moment" x="{x_of(tick)}%">
        <line y2="100%"/>
        <g transform="translate({shift} {pushes_y}) scale(0.62)"><PushBadge index={index}/></g>
      </svg>
    }
    for badge in stacked(@bumps, game.blamed) {
      bump = badge.bump
      <svg class="marker" x="{x_of(bump.tick)}%">
        <line class="moment" y1="20" y2="100%"/>
        if bump.lost > 0 {
          <line class="excess" y1={@limit_y} y2={y_of(bump.after)}/>
        }
        <g transform="translate(0 10) scale(0.72)"><BumpBadge badge={badge}/></g>
      </svg>
    }
    if playback.phase == :reviewing {
      <svg class="cursor" x="{x_of(playback.tick)}%">
        <line y2="100%"/><circle cy={floor_y} r="7"/>
      </svg>
    }
  </svg>
}

// The outline of the combined wobble. It fades so slowly between bumps that straight lines will do.
fn envelope() -> Text {
  var path = "M 0 {floor_y}"
  for bump in @bumps {
    path.add(" L {x_of(bump.tick)} {y_of(bump.before)} V {y_of(bump.left.combined())}")
  }

  "{path} L {x_of(@last_tick)} {y_of(game.slide.wobble_at(@last_tick).combined())} V {floor_y}"
}

fn wave(swing_of: fn(Wobble) -> Swing) -> Text {
  var points = List<Text>()
  for tick in 0..=@last_tick by 3 {
    y = waves_y - swing_of(game.slide.wobble_at(tick)).offset() / 4.0
    points.push("{x_of(tick)},{y.to_fixed(1)}")
  }

  points.join(" ")
}

// This lies unseen over the chart, and the chart's cursor stands in for its thumb. The slider is
// only for the keys and screen readers, since a browser lays its track out to suit its own thumb.
view ReplaySlider() {
  var slider: HTMLElement? = none
  var held_pointer: Int? = none

  fn follow(event: PointerEvent) {
    if @held_pointer == event.id { playback.look_back(tick_under(event)) }
  }

  <div
    class="replay"
    on.pointerdown={
      if event.button == 0 and @held_pointer is none { @held_pointer = event.id }
      follow(event)
    }
    on.pointermove={follow(event)}
    on.lostpointercapture={if @held_pointer == event.id { @held_pointer = none }}
    on.mousedown.prevent={if @slider is some(slider) { slider.focus(prevent_scroll: true) }}
  >
    <input
      type="range"
      aria-label="Replay"
      aria-valuetext="{(F64(playback.tick) / F64(ticks_per_second)).to_fixed(2)} seconds"
      min="0"
      max={@last_tick}
      value={playback.tick}
      on.mount={@slider = element}
      on.input={playback.look_back(value)}
      on.keydown={keys.keep_arrows(event)}
    />
  </div>
}

view Entry(index: Size, bump: Bump) {
  <li class.culprit={game.blamed == index}>
    "Bump {index + 1}: "
    <b class.calmed={bump.added() < 0}>"{bump.before} → {bump.after}"</b>
    if bump.lost > 0 { <b class="lost">", −{bump.lost} cm"</b> }
    if game.blamed == index { ", added most" }
  </li>
}
