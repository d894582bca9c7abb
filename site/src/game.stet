// The game that's on, for the parts of the page that are the same in both. The games themselves are
// in practice.stet and service.stet.
import ./mode { Mode }
import ./playback
import ./practice
import ./rules/guide { Guide }
import ./rules/review { Review }
import ./rules/shot { Shot }
import ./service
import ./sound

live turn = match mode.current {
  :practice => practice.turn
  :dinner => service.turn
}

pub live shot = match mode.current {
  :practice => practice.shot
  :dinner => service.shot
}

pub live slide = match mode.current {
  :practice => practice.slide
  :dinner => service.slide
}

pub live table = @turn.table
pub live recipe = @turn.recipe
pub live start = @turn.start
pub live is_journey = @turn.is_journey
pub live may_aim = @turn.may_aim

pub live counter = @table.counter()
pub live guide = Guide(@slide, @table.par)
pub live review = Review(@counter, @slide)
pub live blamed: Size? = if playback.phase == :reviewing { @review.blamed } else { none }

// The ticks at which pushes are marked as beginning.
pub live marked_pushes: List<Size> = if @is_journey { @slide.course.push_ticks } else { [] }

pub live dish = playback.dish_on(() => @slide, @turn.may_settle, on.stop: give_verdict())

task open_page { resume() }

pub fn switch_to(new_mode: Mode) {
  if new_mode == mode.current { return }
  mode.set(new_mode)
  resume()
}

// The games share the playback, so the one that comes on puts its own dish there.
fn resume() {
  match mode.current {
    :practice => practice.try_again()
    :dinner => service.show_latest_stop()
  }
}

pub fn aim(new_shot: Shot) {
  match mode.current {
    :practice => practice.aim(new_shot)
    :dinner => service.aim(new_shot)
  }
}

pub fn back_to_aiming() {
  match mode.current {
    :practice => practice.try_again()
    :dinner => service.aim_next_push()
  }
}

// Does what the main button says.
pub fn go_on() {
  match mode.current {
    :practice => practice.go_on()
    :dinner => service.go_on()
  }
}

fn give_verdict() {
  stars = @review.stars()
  if mode.current == :practice { practice.record_try(stars) }
  sound.play_verdict(stars)
}
