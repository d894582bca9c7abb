// Dinner service, in which the tables are served in order for tips, and every push counts. Its
// evening is kept in the browser, and shared by all its windows.
import storage
import ./mode
import ./playback
import ./rules/evening { Evening, EveningNumber, Total }
import ./rules/shot { Shot }
import ./turn { Turn, opening_shot }

// What the main button does.
pub table Step | label: Str {
  slide        | "Slide"
  wait         | "Sliding…"
  push_again   | "Push again"
  next_table   | "Next table"
  read_paper   | "Read the paper"
}

// Why the evening wasn't changed, by a push, the paper or a choice of evening. Only one that's
// chosen can have been `played` already.
pub type Refusal = played | unsaved | changed_elsewhere

live saved =
  storage.slot("evening", Evening(1), from_text: Evening.from_saved, on.outside_change: catch_up())

// This is saved apart, so that it outlasts an evening that can't be read.
live saved_best = storage.slot<Total>("best", 0)

// These take in a push from the moment that it sets off.
pub live evening = @saved.value
pub live serving = @evening.current()
live journey = @serving.journey()
pub live is_table_over = @serving.is_over()
live is_evening_over = @evening.is_over()
pub live best = max(@saved_best.value, if @is_evening_over { @evening.total() } else { 0 })

pub var shot = latest_shot()
pub var could_not_save = false
pub var best_before_push: Total = 0
pub var shows_paper = false

live counter = @serving.table.counter()
live may_aim = playback.phase != :sliding and not @is_table_over

// While the player aims, this takes in the push that's being aimed.
pub live slide = if playback.phase == :aiming and @may_aim {
  @journey.pushed(@counter, @shot)
} else {
  @journey
}

pub live turn = Turn {
  table: @serving.table,
  recipe: @serving.recipe,
  may_aim: @may_aim,
  start: @journey.course.stop(),
  is_journey: true,

  // The clock stands still for a soufflé that can be pushed again.
  may_settle: @is_table_over,
}

pub live next_step: Step = match playback.phase {
  :aiming => :slide
  :sliding => :wait
  :reviewing if not @is_table_over => :push_again
  :reviewing if not @is_evening_over => :next_table
  :reviewing => :read_paper
}

pub fn go_on() {
  match @next_step {
    :slide => push()
    :wait => {}
    :push_again => aim_next_push()
    :next_table => go_to_next_table()
    :read_paper => @shows_paper = true
  }
}

pub fn aim(new_shot: Shot) {
  if not @may_aim { return }
  @shot = new_shot
  aim_next_push()
}

pub fn aim_next_push() {
  if @may_aim { playback.aim_from(@journey.course.last_tick()) }
}

pub fn close_paper() { @shows_paper = false }

// A player who comes to a table finds its dish wherever the latest push takes it.
pub fn show_latest_stop() {
  stop = @journey.course.last_tick()
  if @serving.pushes.is_empty() { playback.aim_from(stop) } else { playback.review_at(stop) }
}

// Shows the evening as it now is, after a change that wasn't a push in this window.
fn catch_up() {
  @shot = latest_shot()
  close_paper()

  // Another window can change the evening while this one is playing Practice.
  if mode.current == :dinner { show_latest_stop() }
}

fn latest_shot() -> Shot { @serving.pushes.last() else opening_shot }

fn push() {
  @best_before_push = @best
  pushed = @shot
  refusal = save((edit it) => it.push(pushed))
  if refusal != :changed_elsewhere { @could_not_save = refusal == :unsaved }
  if refusal is not none { return }
  keep_best()
  playback.set_off()
}

// This stands even if it isn't saved, since a reload would only go back to a table that has ended,
// and take back no push. The next push saves it too, or else isn't played.
fn go_to_next_table() {
  _ = save((edit it) => it.go_on(), undo_if_unsaved: false)
  catch_up()
}

pub fn begin_next_evening() -> Refusal? { leave_evening((edit it) => it.go_on()) }

pub fn begin_evening(number: EveningNumber) -> Refusal? {
  if @evening.has_played(number) { return :played }
  leave_evening((edit it) => it.begin(number))
}

fn leave_evening(leave: pure fn(edit Evening) -> Bool) -> Refusal? {
  // A finished evening may be the only record of the best total.
  keep_best()
  if @is_evening_over and @saved_best.has_failed { return :unsaved }
  if save(leave) is some(refusal) { return refusal }
  @could_not_save = false
  catch_up()
  none
}

// Every change to the evening is made here, and only to the evening that the player has seen. One
// that can't be saved is undone at once, since a reload would otherwise take it back later.
fn save(change: pure fn(edit Evening) -> Bool, undo_if_unsaved: Bool = true) -> Refusal? {
  seen = copy @evening
  if not @saved.change(it => it == seen and change(edit it)) { return :changed_elsewhere }
  if not @saved.has_failed { return none }
  if undo_if_unsaved { @saved.set(seen) }
  :unsaved
}

fn keep_best() {
  if not @is_evening_over { return }
  total = @evening.total()
  @saved_best.change(it => it = max(it, total))
}
