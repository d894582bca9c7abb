// Which of the two games is on.
import json { Json }
import storage

// The labels say what S and Escape do in that game.
pub table Mode | title: Str       | go_label: Str                | call_off_label: Str {
  practice     | "Practice"       | "Slide, or try again"        | "Call off a drag or a slide"
  dinner       | "Dinner service" | "Slide, push again or go on" | "Call off a drag"
}

pub Mode is Json

// Each window keeps its own mode, and a new one opens in that of the last.
live window_mode = storage.slot("mode", Mode.practice, area: :session, shows_notice: false)
live last_mode = storage.slot("mode", Mode.practice, shows_notice: false)

pub var current = @window_mode.found else @last_mode.value

pub fn set(new_mode: Mode) { @current = new_mode }

task remember {
  restart on @current

  @window_mode.set(@current)
  @last_mode.set(@current)
}
