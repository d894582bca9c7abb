// What's going on at the table.
import json { Json }
import storage
import ./dinner
import ./playback
import ./rules/evening { EveningNumber, Refusal }
import ./rules/guide { Guide }
import ./rules/review { Review }
import ./rules/scores { Scores }
import ./rules/shot { Shot }
import ./rules/slide { Slide }
import ./rules/tables { Table }
import ./rules/vector { Vector }
import ./sound

const opening_shot = Shot { direction: 45, push: 70 }

pub table Mode | title: Str {
  practice     | "Practice"
  dinner       | "Dinner service"
}

pub Mode is Json

pub data Try { shot: Shot, stop: Vector }

// Each window keeps its own mode, and a new one opens in that of the last.
live window_mode = storage.slot("mode", Mode.practice, area: :session, shows_notice: false)
live last_mode = storage.slot("mode", Mode.practice, shows_notice: false)

pub var mode = @window_mode.found else @last_mode.value
var practice_table = Table.zigzag
var practice_shot = opening_shot
var dinner_shot = last_dinner_shot()
pub var last_try: Try? = none
pub var has_asked_chef = false
pub var shows_paper = false

pub live scores = storage.slot("scores", Scores {}, from_text: Scores.from_saved)

pub live is_dinner = @mode == :dinner
pub live table = if @is_dinner { dinner.serving.table } else { @practice_table }
pub live recipe = if @is_dinner { dinner.serving.recipe } else { @table.recipe }
pub live shot = if @is_dinner { @dinner_shot } else { @practice_shot }
pub live may_aim = not @is_dinner or (playback.phase != :sliding and not dinner.is_table_over)

pub live counter = @table.counter()

// Where the dish lies for the next push.
pub live start = if @is_dinner { dinner.journey.course.stop() } else { @counter.start }

// While the player aims, this takes in the push that's being aimed.
pub live slide = match @mode {
  :practice => Slide(@counter, @recipe, @shot)
  :dinner if playback.phase == :aiming and @may_aim => dinner.journey.pushed(@counter, @shot)
  :dinner => dinner.journey
}

pub live guide = Guide(@slide, @table.par)
pub live review = Review(@counter, @slide)
pub live blamed: Size? = if playback.phase == :reviewing { @review.blamed } else { none }

// The ticks at which pushes are marked as beginning. Practice has only the one, and no mark.
pub live marked_pushes: List<Size> = if @is_dinner { @slide.course.push_ticks } else { [] }

// A soufflé that can be pushed again doesn't settle, since its clock stands still.
pub live dish = playback.dish_on(@slide, not @is_dinner or dinner.is_table_over, on.stop: finish())

task open_page { come_to_rest() }

task remember_mode {
  restart on @mode

  @window_mode.set(@mode)
  @last_mode.set(@mode)
}

pub fn switch_to(new_mode: Mode) {
  if new_mode == @mode { return }
  @mode = new_mode
  come_to_rest()
}

// Shows the evening as it's saved, after a change that wasn't a push in this window.
pub fn catch_up() {
  @dinner_shot = last_dinner_shot()
  if @is_dinner { come_to_rest() }
}

// A player who comes to a table in service finds its dish wherever the last push takes it.
fn come_to_rest() {
  @shows_paper = false
  if @is_dinner and not dinner.serving.pushes.is_empty() {
    playback.review_at(resting_tick())
  } else {
    playback.aim_from(resting_tick())
  }
}

fn resting_tick() -> Size {
  if @mode == :dinner { dinner.journey.course.last_tick() } else { 0 }
}

fn last_dinner_shot() -> Shot { dinner.serving.pushes.last() else opening_shot }

pub fn choose(new_table: Table) {
  if new_table == @table { return }
  aim(opening_shot)
  @practice_table = new_table
  @last_try = none
  @has_asked_chef = false
}

pub fn ask_chef() {
  aim(Shot { ..@shot, direction: @table.chefs_direction })
  @has_asked_chef = true
}

// In Practice, aiming always starts from a fresh soufflé, even if one is on its way.
pub fn aim(new_shot: Shot) {
  if not @may_aim { return }
  try_again()
  if @is_dinner { @dinner_shot = new_shot } else { @practice_shot = new_shot }
}

pub fn try_again() {
  if @may_aim { playback.aim_from(resting_tick()) }
}

pub fn launch() {
  sound.wake()
  if playback.phase != :aiming { return }
  if not @is_dinner or dinner.push(@shot) { playback.set_off() }
}

pub fn go_on() {
  if playback.phase != :reviewing {
    launch()
  } else if @may_aim {
    try_again()
  } else if dinner.is_evening_over {
    open_paper()
  } else {
    _ = next_dinner_table()
  }
}

pub fn open_paper() { @shows_paper = true }
pub fn close_paper() { @shows_paper = false }

// After the last table, that's the first of the next evening, which may be refused.
pub fn next_dinner_table() -> Refusal? {
  refusal = dinner.go_on()
  if refusal is none { catch_up() }
  refusal
}

pub fn begin_evening(number: EveningNumber) -> Refusal? {
  refusal = dinner.begin(number)
  if refusal is none { catch_up() }
  refusal
}

fn finish() {
  (played, stars) = (@table, @review.stars())
  if not @is_dinner {
    @last_try = Try { shot: @shot, stop: @slide.course.stop() }
    @scores.change(it => it.record(played, stars))
  }

  sound.play_verdict(stars)
}
