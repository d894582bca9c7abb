// The choice between Practice and Dinner service.
import ./drag
import ./game
import ./mode { Mode }

pub view ModeSwitch() {
  <div class="modes segmented" role="group" aria-label="Game">
    for choice in Mode.all {
      <button aria-pressed={choice == mode.current} on.click={switch_to(choice)}>
        {choice.title}
      </button>
    }
  </div>
}

// A key can switch in the middle of a drag.
fn switch_to(choice: Mode) {
  drag.cancel()
  game.switch_to(choice)
}
