// Practice, in which any table can be played for stars, with a fresh soufflé for every try.
import storage
import ./playback
import ./rules/review { Stars }
import ./rules/scores { Scores }
import ./rules/shot { Shot }
import ./rules/slide { Slide }
import ./rules/tables { Table }
import ./rules/vector { Vector }
import ./turn { Turn, opening_shot }

pub data Try { shot: Shot, stop: Vector }

// What the main button does.
pub table Step | label: Str {
  slide        | "Slide"
  wait         | "Sliding…"
  try_again    | "Try again"
}

pub var table = Table.zigzag
pub var shot = opening_shot
pub var last_try: Try? = none
pub var has_asked_chef = false
pub var shows_paper = false

pub live scores = storage.slot("scores", Scores {}, from_text: Scores.from_saved)

live counter = @table.counter()
pub live slide = Slide(@counter, @table.recipe, @shot)

pub live turn = Turn {
  table: @table,
  recipe: @table.recipe,
  may_aim: true,
  start: @counter.start,
  is_journey: false,
  may_settle: true,
}

pub live next_step: Step = match playback.phase {
  :aiming => :slide
  :sliding => :wait
  :reviewing => :try_again
}

pub fn go_on() {
  match @next_step {
    :slide => playback.set_off()
    :wait => {}
    :try_again => try_again()
  }
}

// This brings a fresh soufflé, even if one is on its way.
pub fn try_again() { playback.aim_from(0) }

pub fn aim(new_shot: Shot) {
  @shot = new_shot
  try_again()
}

pub fn ask_chef() {
  aim(Shot { ..@shot, direction: @table.chefs_direction })
  @has_asked_chef = true
}

pub fn choose(new_table: Table) {
  if new_table == @table { return }
  aim(opening_shot)
  @table = new_table
  @last_try = none
  @has_asked_chef = false
}

// A try counts only once its dish has stopped.
pub fn record_try(stars: Stars) {
  @last_try = Try { shot: @shot, stop: @slide.course.stop() }
  played = @table
  @scores.change(it => it.record(played, stars))
}

pub fn open_paper() { @shows_paper = true }
pub fn close_paper() { @shows_paper = false }
