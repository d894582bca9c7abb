// Aiming with a mouse or a finger. A `point` is in the counter's coordinates, and a `pixel` is in
// the window's.
import ./game
import ./playback
import ./rules/counter { plate_radius }
import ./rules/shot { Shot }
import ./rules/vector { Vector, at }

// A press that strays less than this is a tap, which never slides the dish. It's measured on the
// screen, since a finger is just as unsteady however small the counter is drawn.
const tap_slack_pixels = 12.0

// The soufflé is drawn this much farther up the screen than its plate.
const souffle_rise = 32.0

type Grip { pointer: Int, first_pixel: Vector, shot_before: Shot, has_moved: Bool = false }

var grip: Grip? = none

pub live is_pressed = @grip is not none
pub live is_dragging = @grip?.has_moved else false

pub fn begin(pointer: Int, pixel: Vector) {
  if not game.may_aim { return }
  if @grip is some(grip) and grip.pointer != pointer { return }
  @grip = Grip { pointer, first_pixel: pixel, shot_before: game.shot }
}

pub fn move(pointer: Int, pixel: Vector, point: Vector) {
  held = grip_of(pointer) else return
  if not held.has_moved and pixel.distance_to(held.first_pixel) < tap_slack_pixels { return }
  @grip = Grip { ..held, has_moved: true }
  aim_at(point)
}

pub fn release(pointer: Int, point: Vector) {
  held = grip_of(pointer) else return
  if held.has_moved and is_on_dish(point) { return cancel() }
  @grip = none
  if not held.has_moved { return tap(point) }
  if playback.phase == :aiming { game.go_on() }
}

// Calls a drag off, and puts the shot back as it was.
pub fn cancel() {
  if @grip.take() is some(held) and held.has_moved { game.aim(held.shot_before) }
}

// A button that's let go in another window may never be reported.
task cancel_on_blur {
  loop {
    await Window.wait_for(["blur"])
    cancel()
  }
}

// If a key slides the dish in the middle of a drag, letting go later mustn't cost a second push.
task let_go_when_locked {
  run while not game.may_aim

  @grip = none
}

fn tap(point: Vector) {
  if playback.phase == :reviewing {
    game.back_to_aiming()
  } else if playback.phase == :aiming and not is_on_dish(point) {
    aim_at(point)
  }
}

fn grip_of(pointer: Int) -> Grip? {
  if @grip?.pointer == pointer { @grip } else { none }
}

fn aim_at(point: Vector) { game.aim(Shot.from_arrow(point - game.start)) }

// Whether a point is on the dish as it waits for its push, which takes in the soufflé.
fn is_on_dish(point: Vector) -> Bool {
  offset = point - game.start
  offset.distance_to(at(0, offset.y.clamp(-souffle_rise, 0.0))) <= plate_radius
}
