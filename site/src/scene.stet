// The restaurant, with everything in it.
import ./game
import ./pictures/diner { Diner, Mood }
import ./pictures/dish { Dish }
import ./pictures/room { Countertop, Wall, moved_to }
import ./route { AimingGuide, GuideKey, Trail }
import ./rules/counter { plate_radius }
import ./rules/review { still_wobble }
import ./rules/vector { at }

// The part of the room that's in view, in the counter's own coordinates.
const corner = at(-20, -160)
const size = at(1040, 640)

pub view Scene() {
  <div class="stage">
    <Restaurant/>
    <div class="apron"><GuideKey/></div>
  </div>
}

view Restaurant() {
  <svg
    class="scene"
    viewBox="{corner.x} {corner.y} {size.x} {size.y}"
    role="img"
    aria-label="The counter"
  >
    <Wall seat_x={game.counter.place.x}/>
    <WatchingDiner/>
    <Countertop counter={game.counter}/>
    if game.phase == :aiming { <AimingGuide/> } else { <Trail/> }
    <Plate/>
  </svg>
}

view WatchingDiner() {
  live seat = at(game.counter.place.x, -4)
  live sight_line = game.position - @seat

  <g transform={moved_to(@seat)}>
    <Diner table={game.table} mood={diners_mood()} gaze={@sight_line / @sight_line.length()}/>
  </g>
}

fn diners_mood() -> Mood {
  match game.phase {
    :sliding if game.wobble.combined() > still_wobble => :alarmed
    :reviewing if game.review.stars() == 3 => :delighted
    :reviewing if game.review.stars() < 2 => :glum
    else => :hopeful
  }
}

view Plate() {
  <g class="dessert" transform={moved_to(game.position)}>
    <circle class="plate-shadow" cx="2" cy="4" r={plate_radius}/>
    <circle class="plate" r={plate_radius - 1.5}/>
    <g transform="translate(0 8)">
      <Dish recipe={game.table.recipe} height={game.height} wobble={game.wobble}/>
    </g>
  </g>
}
