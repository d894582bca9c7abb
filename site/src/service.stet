// Dinner service, in which the tables are served in order for tips, and every push counts. Its
// evening is kept in the browser, and shared by all its windows.
import storage
import ./mode
import ./playback
import ./rules/evening { Evening, EveningNumber, Refusal, Total }
import ./rules/shot { Shot }
import ./turn { Turn, opening_shot }

// What the main button does.
pub table Step | label: Str {
  slide        | "Slide"
  wait         | "Sliding…"
  push_again   | "Push again"
  next_table   | "Next table"
  read_paper   | "Read the paper"
}

live saved =
  storage.slot("evening", Evening(1), from_text: Evening.from_saved, on.outside_change: catch_up())

// This is saved apart, so that it outlasts an evening that can't be read.
live saved_best = storage.slot<Total>("best", 0)

// These take in a push from the moment that it sets off.
pub live evening = @saved.value
pub live serving = @evening.current()
live journey = @serving.journey()
pub live is_table_over = @serving.is_over()
live is_evening_over = @evening.is_over()
pub live best = max(@saved_best.value, if @is_evening_over { @evening.total() } else { 0 })

var shot = latest_shot()
pub var could_not_save = false
pub var best_before_push: Total = 0
pub var shows_paper = false

live may_aim = playback.phase != :sliding and not @is_table_over

live slide = if playback.phase == :aiming and @may_aim {
  @journey.pushed(@serving.table.counter(), @shot)
} else {
  @journey
}

pub live turn = Turn {
  table: @serving.table,
  shot: @shot,
  start: @journey.course.stop(),
  slide: @slide,
  marked_pushes: @slide.course.push_ticks,
  may_aim: @may_aim,

  // The clock stands still for a soufflé that can be pushed again.
  may_settle: @is_table_over,
}

pub live next_step: Step = match playback.phase {
  :aiming => :slide
  :sliding => :wait
  :reviewing if not @is_table_over => :push_again
  :reviewing if not @is_evening_over => :next_table
  :reviewing => :read_paper
}

pub fn go_on() {
  match @next_step {
    :slide => if save_push(@shot) { playback.set_off() }
    :wait => {}
    :push_again => aim_next_push()
    :next_table => _ = next_table()
    :read_paper => @shows_paper = true
  }
}

pub fn aim(new_shot: Shot) {
  if not @may_aim { return }
  @shot = new_shot
  aim_next_push()
}

pub fn aim_next_push() {
  if @may_aim { playback.aim_from(@journey.course.last_tick()) }
}

pub fn close_paper() { @shows_paper = false }

// A player who comes to a table finds its dish wherever the latest push takes it.
pub fn show_latest_stop() {
  stop = @journey.course.last_tick()
  if @serving.pushes.is_empty() { playback.aim_from(stop) } else { playback.review_at(stop) }
}

// Shows the evening as it now is, after a change that wasn't a push in this window.
fn catch_up() {
  @shot = latest_shot()
  close_paper()

  // Another window can change the evening while this one is playing Practice.
  if mode.current == :dinner { show_latest_stop() }
}

fn latest_shot() -> Shot { @serving.pushes.last() else opening_shot }

// After the last table, that's the first of the next evening, which may be refused.
pub fn next_table() -> Refusal? {
  refusal = save_going_on()
  if refusal is none { catch_up() }
  refusal
}

pub fn begin_evening(number: EveningNumber) -> Refusal? {
  refusal = begin(number)
  if refusal is none { catch_up() }
  refusal
}

// Returns whether the push counts. It doesn't if another window has played since it was aimed, or
// if it can't be saved, since a reload would then take it back.
fn save_push(shot: Shot) -> Bool {
  @best_before_push = @best
  seen = copy @evening
  if not @saved.change(it => it == seen and it.push(shot)) { return false }
  @could_not_save = @saved.has_failed
  if @could_not_save { @saved.set(seen) } else { keep_best() }
  not @could_not_save
}

fn keep_best() {
  if not @is_evening_over { return }
  total = @evening.total()
  @saved_best.change(it => it = max(it, total))
}

// After the last table, this returns why the next evening can't be begun, if it can't.
fn save_going_on() -> Refusal? {
  if @is_evening_over { return leave_evening((edit it) => it.go_on()) }
  seen = copy @evening
  _ = @saved.change(it => it == seen and it.go_on())
  none
}

// Returns why that evening can't be begun, or none once it has been.
fn begin(number: EveningNumber) -> Refusal? {
  if @evening.has_played(number) { return :played }
  leave_evening((edit it) => it.begin(number))
}

fn leave_evening(leave: pure fn(edit Evening) -> Bool) -> Refusal? {
  // A finished evening may be the only record of the best total.
  keep_best()
  if @is_evening_over and @saved_best.has_failed { return :unsaved }
  seen = copy @evening
  if not @saved.change(it => it == seen and leave(edit it)) { return :changed_elsewhere }
  if @saved.has_failed {
    @saved.set(seen)
    return :unsaved
  }

  @could_not_save = false
  none
}
