// The restaurant, with everything in it.
import ./drag
import ./fingers
import ./game
import ./layout
import ./pictures/diner { Diner, Mood }
import ./pictures/dish { Dish }
import ./pictures/room { Countertop, Wall, moved_to }
import ./playback
import ./route { AimingGuide, GuideKey, Losses, Numbers, Trail }
import ./rules/counter { plate_radius }
import ./rules/marks { picture_corner, picture_size }
import ./rules/review { still_wobble }
import ./rules/vector { Vector, at }
import ./service

// A game can add its own marks under the aiming guide, and a notice below the picture.
pub view Scene(under_guide: view(), notice: view()) {
  <div class="stage">
    <Restaurant under_guide={under_guide}/>
    notice()
    <div class="apron">
      <p class="prompt">{prompt(playback.phase, drag.is_dragging)}</p><GuideKey/>
    </div>
  </div>
}

pub view UnsavedPush() {
  if service.could_not_save {
    <p class="unsaved" role="alert">"This browser couldn’t save that push, so it wasn’t played."</p>
  }
}

table prompt(phase: playback.Phase, is_dragging: Bool) -> Str {
  :aiming    | false => "Drag to aim, and let go to slide."
  :aiming    | true  => "Let go on the dish to cancel."
  :sliding   | _     => "Hold your breath…"
  :reviewing | _     => "Drag along the trace to replay it."
}

view Restaurant(under_guide: view()) {
  <svg
    class="scene"
    viewBox="{picture_corner.x} {picture_corner.y} {picture_size.x} {picture_size.y}"
    style.--mark-scale={layout.mark_scale}
    role="img"
    aria-label="The counter"
    on.pointerdown={
      if event.button == 0 and not fingers.are_several { drag.begin(event.id, on_screen(event)) }
    }
    on.pointermove={drag.move(event.id, on_screen(event), on_counter(event))}
    on.pointerup={drag.release(event.id, on_counter(event))}
    on.pointercancel={drag.cancel()}
    on.contextmenu={if not event.touch { drag.cancel() }}
  >
    <Wall seat_x={game.counter.place.x}/>
    <WatchingDiner/>
    <Countertop counter={game.counter}/>
    if playback.phase != :aiming or game.is_journey { <Trail/> }
    if playback.phase == :aiming {
      under_guide()
      <AimingGuide/>
    }
    <Numbers over_dish={false}/>
    <Plate/>
    <Numbers over_dish={true}/>
    if playback.phase != :aiming { <Losses/> }
  </svg>
}

fn on_screen(event: PointerEvent) -> Vector { at(event.client_x, event.client_y) }

fn on_counter(event: PointerEvent) -> Vector {
  picture_corner + at(event.x, event.y) * (picture_size.x / event.width)
}

view WatchingDiner() {
  live seat = at(game.counter.place.x, -4)
  live sight_line = game.dish.position - @seat

  <g transform={moved_to(@seat)}>
    <Diner table={game.table} mood={diners_mood()} gaze={@sight_line / @sight_line.length()}/>
  </g>
}

fn diners_mood() -> Mood {
  match playback.phase {
    :sliding if game.dish.wobble.combined() > still_wobble => :alarmed
    :reviewing if game.review.stars() == 3 => :delighted
    :reviewing if game.review.stars() < 2 => :glum
    else => :hopeful
  }
}

view Plate() {
  <g class="dessert" transform={moved_to(game.dish.position)}>
    <circle class="plate-shadow" cx="2" cy="4" r={plate_radius}/>
    <circle class="plate" r={plate_radius - 1.5}/>
    <g transform="translate(0 8)">
      <Dish recipe={game.recipe} height={game.dish.height} wobble={game.dish.motion}/>
    </g>
  </g>
}
