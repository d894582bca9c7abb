// Playing from the keyboard.
import widgets/shortcuts { Command, Listener }
import ./drag
import ./game
import ./mode

pub type Move = turn_left | turn_right | harder | softer | go | call_off

pub live commands: List<Command<Move>> = [
  Command { id: :turn_left, label: "Turn left", keys: "left" },
  Command { id: :turn_right, label: "Turn right", keys: "right" },
  Command { id: :harder, label: "Push harder", keys: "up" },
  Command { id: :softer, label: "Push softer", keys: "down" },
  Command { id: :go, label: mode.current.go_label, keys: "s" },
  Command { id: :call_off, label: mode.current.call_off_label, keys: "escape" },
]

var listener = Listener()

pub fn press(event: KeyEvent) {
  move = @listener.press(event, @commands) else return
  match move {
    :turn_left => game.aim(game.shot.turned(1))
    :turn_right => game.aim(game.shot.turned(-1))
    :harder => game.aim(game.shot.harder(1))
    :softer => game.aim(game.shot.harder(-1))
    :go => if not event.repeat { game.go_on() }
    :call_off => {
      drag.cancel()
      game.back_to_aiming()
    }
  }
}

// A slider has its own use for all four arrows, and calls this so that they don't also aim.
pub fn keep_arrows(event: KeyEvent) {
  if event.key.starts_with("Arrow") { event.stop_propagation() }
}
