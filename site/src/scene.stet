// The restaurant, with everything in it.
import ./pictures/diner { Diner }
import ./pictures/dish { Dish }
import ./pictures/room { Countertop, Wall, moved_to }
import ./rules/counter { plate_radius }
import ./rules/souffle { full_height }
import ./rules/tables { Table }
import ./rules/vector { at }
import ./rules/wobble { Wobble }

// The part of the room that's in view, in the counter's own coordinates.
const corner = at(-20, -160)
const size = at(1040, 640)

pub view Scene(table: Table) {
  live layout = table.counter()
  live sight_line = @layout.start - at(@layout.place.x, -80)

  <svg
    class="scene"
    viewBox="{corner.x} {corner.y} {size.x} {size.y}"
    role="img"
    aria-label="The counter"
  >
    <Wall seat_x={@layout.place.x}/>
    <g transform={moved_to(at(@layout.place.x, -4))}>
      <Diner table={table} mood={:hopeful} gaze={@sight_line / @sight_line.length()}/>
    </g>
    <Countertop counter={@layout}/>
    <g class="slider" transform={moved_to(@layout.start)}>
      <circle class="plate-shadow" cx="2" cy="4" r={plate_radius}/>
      <circle class="plate" r={plate_radius - 1.5}/>
      <g transform="translate(0 8)">
        <Dish recipe={table.recipe} height={full_height} wobble={Wobble {}}/>
      </g>
    </g>
  </svg>
}
