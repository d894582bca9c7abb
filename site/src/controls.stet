// The sliders that set a shot, and the button that plays it.
import icons { Icon }
import ./fingers
import ./game
import ./keys
import ./navigation
import ./playback
import ./practice
import ./rules/shot { Shot }
import ./service

// These controls aren't `disabled`, which would take the keyboard's focus away at each push.
live is_locked = not game.may_aim

// The children are the game's own buttons.
pub view Controls(children: view()) {
  <section class="controls panel" aria-label="Your shot">
    <div class="dial">
      <label for="direction">"Direction"</label>
      <b class="reading">"{game.shot.direction}°"</b>
      <button
        class="icon"
        aria-disabled={@is_locked}
        aria-label="Turn right"
        on.click={game.aim(game.shot.turned(-1))}
      >
        <Icon name={icons.rotate_cw}/>
      </button>
      <Slider
        id="direction"
        min="-179"
        max="180"
        setting={game.shot.direction}
        on.set={game.aim(Shot { ..game.shot, direction: value })}
      />
      <button
        class="icon"
        aria-disabled={@is_locked}
        aria-label="Turn left"
        on.click={game.aim(game.shot.turned(1))}
      >
        <Icon name={icons.rotate_ccw}/>
      </button>
    </div>
    <div class="dial">
      <label for="push">"Push strength"</label>
      <b class="reading">"{game.shot.push}%"</b>
      <button
        class="icon"
        aria-disabled={@is_locked}
        aria-label="Softer"
        on.click={game.aim(game.shot.harder(-1))}
      >
        <Icon name={icons.minus}/>
      </button>
      <Slider
        id="push"
        min="10"
        max="100"
        setting={game.shot.push}
        on.set={game.aim(Shot { ..game.shot, push: value })}
      />
      <button
        class="icon"
        aria-disabled={@is_locked}
        aria-label="Harder"
        on.click={game.aim(game.shot.harder(1))}
      >
        <Icon name={icons.plus}/>
      </button>
    </div>
    <div class="actions">children()</div>
  </section>
}

// A browser moves a slider as soon as a finger lands on it, even one that goes on to scroll the
// page. So that first move is held back, and counts only if the finger lifts without scrolling.
type Landing { awaits_move: Bool = false, held_back: Int? = none }

view Slider(setting: Int, on.set: Int, ...input) {
  var landing = Landing {}

  fn move(to: Int) {
    if @landing.awaits_move { @landing = Landing { held_back: to } } else { set(to) }
  }

  fn lift() {
    if @landing.held_back is some(to) { set(to) } else { forget_landing() }
  }

  fn set(to: Int) {
    forget_landing()
    if not fingers.are_pinching { on.set(to) }
  }

  fn forget_landing() { @landing = Landing {} }

  <input
    ...
    type="range"
    aria-disabled={@is_locked}
    value={setting}
    on.pointerdown={@landing.awaits_move = event.touch}
    on.input={move(value)}
    on.pointerup={lift()}
    on.pointercancel={forget_landing()}
    on.keydown={keys.keep_arrows(event)}
  />
}

// This stays one button through every phase, so that it keeps the keyboard's focus.
view MainButton(label: Str, ...button) {
  <button ... aria-disabled={playback.phase == :sliding}>{label}</button>
}

pub view PracticeButtons() {
  live may_move_on = playback.phase == :reviewing and game.review.is_served

  <MainButton
    label={practice.next_step.label}
    class.primary={not @may_move_on}
    on.click={practice.go_on()}
  />
  if @may_move_on { <OnwardButton/> }
}

view OnwardButton() {
  if practice.table.next() is some(next) {
    <button class="primary" on.click={navigation.go_to(:practice_table(next))}>"Next table"</button>
  } else {
    <button class="primary" on.click={practice.open_paper()}>"Read the paper"</button>
  }
}

// A double click or a held key counts once, or it would play a push that nobody had aimed.
pub view ServiceButton() {
  <MainButton
    label={service.next_step.label}
    class="primary"
    on.click={if event.click_count < 2 { service.go_on() }}
    on.keydown.enter={if event.repeat { event.prevent_default() }}
  />
}
