// The soufflé in its ramekin. It's drawn with the middle of the ramekin's foot at the origin.
import ../rules/review { still_wobble }
import ../rules/souffle { Height, Recipe, full_height }
import ../rules/vector { at }
import ../rules/wobble { Wobble }
import ./room { moved_to }

const rim_y = -19.0

// Where the top of an upright soufflé comes to.
pub fn crown_y(height: Height) -> F64 { rim_y - 2.0 - 3.2 * F64(height) }

pub view Dish(recipe: Recipe, height: Height, wobble: Wobble) {
  <g class="dish recipe-{recipe.name}">
    <path class="ramekin" d="M -23 {rim_y} L -20 0 A 20 8 0 0 0 20 0 L 23 {rim_y} Z"/>
    <path
      class="flutes"
      d="M -19 -12 L -17 2 M -14.5 -10 L -13 4 M 19 -12 L 17 2 M 14.5 -10 L 13 4"
    />
    <ellipse class="rim" cy={rim_y} rx="24" ry="8"/>
    <Puff height={height} wobble={wobble}/>
    <Face feeling={feeling_of(height, wobble)}/>
  </g>
}

// The sway leans it over and the bob stretches it, and both show more on a taller soufflé.
view Puff(height: Height, wobble: Wobble) {
  live rise = rim_y - crown_y(height)
  live lean = wobble.sway.offset() * @rise / 110.0
  live stretch = wobble.bob.offset() * @rise / 110.0
  live top = crown_y(height) - @stretch
  live waist = rim_y - (@rise + @stretch) / 2.0
  live girth = 21.0 - @stretch * 0.6

  <g class="puff">
    <path
      class="sides"
      d="M -20 {rim_y} Q {-@girth} {@waist} {@lean - 23.0} {@top - @lean * 0.3} L {@lean + 23.0} {@top + @lean * 0.3} Q {@girth} {@waist} 20 {rim_y} A 20 6 0 0 1 -20 {rim_y} Z"
    />
    for i, x in [-14.0, -5.0, 5.0, 14.0] key i {
      <path
        class="streak"
        d="M {x} {rim_y + 2.0} Q {x * @girth / 20.0} {@waist} {@lean + x * 1.1} {@top}"
      />
    }
    <g class="crown" transform="{moved_to(at(@lean, @top))} rotate({(@lean * 0.75).to_fixed(1)})">
      <Crown dome={F64(height) * 1.1 + 5.0} is_cracked={height < full_height}/>
    </g>
  </g>
}

view Crown(dome: F64, is_cracked: Bool) {
  <path
    class="crust"
    d="M -25 0 C -24 {-dome} 24 {-dome} 25 0 Q 25 5 17 5 Q 12 9 5 7 Q -2 10 -8 7 Q -15 8 -18 5 Q -25 5 -25 0 Z"
  />
  if is_cracked {
    <path class="crack" d="M -13 -1 l 6 2 l 4 -4 l 6 4 l 4 -3 l 6 2"/>
  } else {
    <ellipse class="glaze" cx="-4" cy="-5" rx="13" ry="4"/>
    <path
      class="dusting"
      d="M -11 -4 h 0 M -5 -8 h 0 M 0 -3 h 0 M 6 -7 h 0 M 12 -3 h 0 M -6 1 h 0 M 7 1 h 0"
    />
  }
}

table Feeling | eyes: Str                                  | mouth: Str {
  serene      | "M -9 -4 q 2.5 -3 5 0 M 4 -4 q 2.5 -3 5 0" | "M -3 0 q 3 3.5 6 0"
  queasy      | "M -6.5 -6 v 2.5 M 6.5 -6 v 2.5"           | "M -4.5 2 q 1.5 -2 3 0 t 3 0 t 3 0"
  crushed     | "M -9 -3.5 l 4.5 -2 M 9 -3.5 l -4.5 -2"    | "M -3 3 q 3 -3.5 6 0"
}

fn feeling_of(height: Height, wobble: Wobble) -> Feeling {
  if height < full_height { return :crushed }
  if wobble.combined() > still_wobble { :queasy } else { :serene }
}

view Face(feeling: Feeling) {
  <circle class="blush" cx="-10" r="2.4"/>
  <circle class="blush" cx="10" r="2.4"/>
  <path class="face" d="{feeling.eyes} {feeling.mouth}"/>
}
