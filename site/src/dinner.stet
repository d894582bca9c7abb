// The evening that's kept in the browser, and shared by all its windows.
import storage
import ./game
import ./rules/evening { Evening, EveningNumber, Refusal, Total }
import ./rules/shot { Shot }

live saved = storage.slot(
  "evening",
  Evening(1),
  from_text: Evening.from_saved,
  on.outside_change: game.catch_up(),
)

// This is saved apart, so that it outlasts an evening that can't be read.
live saved_best = storage.slot<Total>("best", 0)

pub var could_not_save = false
pub var best_before_push: Total = 0

// These take in a push from the moment that it sets off.
pub live evening = @saved.value
pub live serving = @evening.current()
pub live journey = @serving.journey()
pub live is_table_over = @serving.is_over()
pub live is_evening_over = @evening.is_over()
pub live best = max(@saved_best.value, if @is_evening_over { @evening.total() } else { 0 })

// Returns whether the push counts. It doesn't if another window has played since it was aimed, or
// if it can't be saved, since a reload would then take it back.
pub fn push(shot: Shot) -> Bool {
  @best_before_push = @best
  seen = copy @evening
  if not @saved.change(it => it == seen and it.push(shot)) { return false }
  @could_not_save = @saved.has_failed
  if @could_not_save { @saved.set(seen) } else { keep_best() }
  not @could_not_save
}

fn keep_best() {
  if not @is_evening_over { return }
  total = @evening.total()
  @saved_best.change(it => it = max(it, total))
}

// After the last table, this returns why the next evening can't be begun, if it can't.
pub fn go_on() -> Refusal? {
  if @is_evening_over { return leave_evening((edit it) => it.go_on()) }
  seen = copy @evening
  _ = @saved.change(it => it == seen and it.go_on())
  none
}

// Returns why that evening can't be begun, or none once it has been.
pub fn begin(number: EveningNumber) -> Refusal? {
  if @evening.has_played(number) { return :played }
  leave_evening((edit it) => it.begin(number))
}

fn leave_evening(leave: pure fn(edit Evening) -> Bool) -> Refusal? {
  // A finished evening may be the only record of the best total.
  keep_best()
  if @is_evening_over and @saved_best.has_failed { return :unsaved }
  seen = copy @evening
  if not @saved.change(it => it == seen and leave(edit it)) { return :changed_elsewhere }
  if @saved.has_failed {
    @saved.set(seen)
    return :unsaved
  }

  @could_not_save = false
  none
}
