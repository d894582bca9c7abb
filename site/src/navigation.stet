// Going to another game, another table or the choice of evening.
import ./drag
import ./game
import ./mode { Mode }
import ./practice
import ./rules/tables { Table }

pub type Place = game(Mode) | practice_table(Table) | chooser

pub var shows_chooser = false

// A key can do this while the mouse is dragging, and letting go mustn't then slide a dish. The drag
// is called off first, so that the shot goes back to the game that it came from.
pub fn go_to(place: Place) {
  drag.cancel()
  match place {
    :game(choice) => game.switch_to(choice)
    :practice_table(table) => practice.choose(table)
    :chooser => @shows_chooser = true
  }
}

pub fn close_chooser() { @shows_chooser = false }
