// The soufflé from close up, beside a ruler and its figures.
import ./game
import ./pictures/dish { Dish, crown_y }
import ./rules/souffle { full_height }

pub view Closeup() {
  <section class="closeup panel" aria-label="The soufflé">
    <svg viewBox="-52 -74 98 90" aria-hidden="true">
      <Ruler/>
      <ellipse class="saucer" cy="3" rx="32" ry="11"/>
      <Dish recipe={game.recipe} height={game.dish.height} wobble={game.dish.motion}/>
    </svg>
    <dl>
      <div class="main"><dt>"Height"</dt><dd>"{game.dish.height} cm"</dd></div>
      <div class="main"><dt>"Wobble"</dt><dd>"{game.dish.wobble.combined()}"</dd></div>
      <div><dt>"Bears"</dt><dd>"{game.recipe.strength}"</dd></div>
      <div><dt>"Sway"</dt><dd>{in_seconds(game.recipe.sway_ms)}</dd></div>
      <div><dt>"Bob"</dt><dd>{in_seconds(game.recipe.bob_ms)}</dd></div>
    </dl>
  </section>
}

fn in_seconds(ms: Int) -> Text { "{(F64(ms) / 1000.0).to_fixed(2)} s" }

view Ruler() {
  for step in 0..=full_height {
    y = crown_y(step)
    <line class="step" class.reached={step == game.dish.height} x1="-42" x2="42" y1={y} y2={y}/>
    if step % 5 == 0 { <text x="-44" y={y}>"{step}"</text> }
  }
}
