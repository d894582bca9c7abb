// The evening that's kept in the browser, and shared by all its windows.
import storage
import ./game
import ./rules/evening { Evening }
import ./rules/shot { Shot }

live saved = storage.slot(
  "evening",
  Evening(1),
  from_text: Evening.from_saved,
  on.outside_change: game.catch_up(),
)

pub var could_not_save = false

// These take in a push from the moment that it sets off.
pub live evening = @saved.value
pub live serving = @evening.current()
pub live journey = @serving.journey()
pub live is_table_over = @serving.is_over()

// Returns whether the push counts. It doesn't if another window has played since it was aimed, or
// if it can't be saved, since a reload would then take it back.
pub fn push(shot: Shot) -> Bool {
  seen = copy @evening
  if not @saved.change(it => it == seen and it.push(shot)) { return false }
  @could_not_save = @saved.has_failed
  if @could_not_save { @saved.set(seen) }
  not @could_not_save
}

pub fn go_on() {
  seen = copy @evening
  _ = @saved.change(it => it == seen and it.go_on())
}
