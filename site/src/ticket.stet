// The paper ticket, which has the order before a slide and the review after it.
import ./game
import ./rules/review { Stars, still_wobble }
import ./rules/souffle { full_height }
import ./words

pub view Ticket() {
  <section class="ticket" aria-label="Ticket">
    <p class="heading">"Table {game.table.number()} · {game.table.diner}"</p>
    <div class="body" role="status">
      if game.phase == :reviewing { <Verdict/> } else { <Order/> }
    </div>
  </section>
}

view Order() {
  <h2>"One {game.recipe.title} soufflé"</h2>
  if not game.is_dinner { <Advice/> }
}

view Advice() {
  <p>{words.advice(game.table)}</p>
  <Goals stars={0}/>
  if game.has_asked_chef {
    <p class="remark">"“Try {game.table.chefs_direction}°. How hard is up to you.”"</p>
  } else {
    <button class="link hint" on.click={game.ask_chef()}>"Ask the chef"</button>
  }
}

view Verdict() {
  <h2>{words.headline(game.review)}</h2>
  <p class="remark">"“{words.remark(game.table, game.review)}”"</p>
  <p class="blame">{words.blame(game.review, game.slide.bumps)}</p>
  if not game.is_dinner {
    <p class="sr-only">"{game.review.stars()} of 3 stars"</p>
    <Goals stars={game.review.stars()}/>
  }
}

view Goals(stars: Stars) {
  <ol class="goals">
    <li class.earned={stars >= 1}>"Stop with the whole plate on the mat"</li>
    <li class.earned={stars >= 2}>"…at its full {full_height} cm"</li>
    <li class.earned={stars >= 3}>"…and still, with a wobble of {still_wobble} or less"</li>
  </ol>
}
