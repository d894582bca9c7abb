// The choice between Practice and Dinner service.
import ./drag
import ./game { Mode }

pub view ModeSwitch() {
  <div class="modes segmented" role="group" aria-label="Game">
    for mode in Mode.all {
      <button aria-pressed={mode == game.mode} on.click={switch_to(mode)}>{mode.title}</button>
    }
  </div>
}

// A key can switch in the middle of a drag.
fn switch_to(mode: Mode) {
  drag.cancel()
  game.switch_to(mode)
}
