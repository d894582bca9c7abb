// The choice between Practice and Dinner service.
import ./mode { Mode }
import ./navigation

pub view ModeSwitch() {
  <div class="modes segmented" role="group" aria-label="Game">
    for choice in Mode.all {
      <button aria-pressed={choice == mode.current} on.click={navigation.go_to(:game(choice))}>
        {choice.title}
      </button>
    }
  </div>
}
