// Keeps the second half of a double click or tap off the page, when the first has closed a dialog.
// An unseen disc lies for a moment under each press in a dialog, and takes the next one there.
import ./drag
import ./rules/vector { Vector, at }

const double_click_time = 500ms

// How many pixels the second half may land from the first.
const mouse_reach = 12
const finger_reach = 50

type Disc { center: Vector, radius: Int }

var disc: Disc? = none
var was_last_press_in_dialog = false

// A dialog closes on the click that follows this.
pub fn note_release(event: PointerEvent, is_dialog_open: Bool) {
  @was_last_press_in_dialog = is_dialog_open
  if is_dialog_open { cover(event) }
}

// A mouse can be set to allow longer for a double click, which shows only once its button is down.
pub fn catch_slow_click(event: PointerEvent) {
  if event.click_count < 2 or not @was_last_press_in_dialog { return }
  event.prevent_default()
  drag.cancel()
  cover(event)
}

action cover(event: PointerEvent) {
  restart if running

  radius = if event.touch or event.pen { finger_reach } else { mouse_reach }
  @disc = Disc { center: at(event.client_x, event.client_y), radius }
  await sleep(double_click_time)
  @disc = none
}

// The press mustn't move the focus, or become a click if the disc goes while a finger is on it.
pub view Shield() {
  if @disc is some(disc) {
    <div
      class="shield"
      style.left="{disc.center.x}px"
      style.top="{disc.center.y}px"
      style.width="{disc.radius * 2}px"
      on.mousedown.prevent={}
      on.touchstart.prevent={}
    ></div>
  }
}
