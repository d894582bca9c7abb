// The paper ticket, which has the order before a slide and the review after it.
import ./game
import ./playback
import ./practice
import ./rules/review { Stars, still_wobble }
import ./rules/souffle { full_height }
import ./rules/tip { Share, Tip, euros_for_stillness, euros_per_cm }
import ./service
import ./words

// Each game has its own `terms` to go with the order, and `reward` to go with the review.
view Ticket(terms: view(), reward: view()) {
  <section class="ticket" aria-label="Ticket">
    <p class="heading">"Table {game.table.number()} · {game.table.diner}"</p>
    <div class="body" role="status">
      if playback.phase == :reviewing {
        <h2>{words.headline(game.review)}</h2>
        <p class="remark">"“{words.remark(game.table, game.review)}”"</p>
        <p class="blame">{words.blame(game.review, game.slide.bumps)}</p>
        reward()
      } else {
        <h2>"One {game.recipe.title} soufflé"</h2>
        terms()
      }
    </div>
  </section>
}

pub view PracticeTicket() { <Ticket terms={Advice} reward={StarsEarned}/> }

view Advice() {
  <p>{words.advice(game.table)}</p>
  <Goals stars={0}/>
  if practice.has_asked_chef {
    <p class="remark">"“Try {game.table.chefs_direction}°. How hard is up to you.”"</p>
  } else {
    <button class="link hint" on.click={practice.ask_chef()}>"Ask the chef"</button>
  }
}

view StarsEarned() {
  <p class="sr-only">"{game.review.stars()} of 3 stars"</p>
  <Goals stars={game.review.stars()}/>
}

view Goals(stars: Stars) {
  <ol class="goals">
    <li class.earned={stars >= 1}>"Stop with the whole plate on the mat"</li>
    <li class.earned={stars >= 2}>"…at its full {full_height} cm"</li>
    <li class.earned={stars >= 3}>"…and still, with a wobble of {still_wobble} or less"</li>
  </ol>
}

pub view ServiceTicket() { <Ticket terms={TipOnOffer} reward={TipEarned}/> }

// What the push that's being aimed or played can earn.
view TipOnOffer() {
  <p>
    "The tip is €{euros_per_cm} for each cm, and €{euros_for_stillness} more if it’s served at its full {full_height} cm and still, with a wobble of {still_wobble} or less."
  </p>
  <Worth share={Share.all[game.slide.course.push_ticks.size - 1]}/>
}

view TipEarned() {
  if service.serving.tip() is some(tip) {
    <Bill tip={tip}/>
  } else if service.is_table_over {
    <dl class="bill"><div class="sum"><dt>"Tip, with no pushes left"</dt><dd>"€0"</dd></div></dl>
  } else {
    <Worth share={Share.all[service.serving.pushes.size]}/>
  }
}

view Worth(share: Share) {
  <p class="worth">"Served by the {share.ordinal} push, it earns {share.title}."</p>
}

view Bill(tip: Tip) {
  <dl class="bill">
    <div>
      <dt>"{game.review.height} cm at €{euros_per_cm} each"</dt><dd>"€{tip.for_height}"</dd>
    </div>
    <div><dt>{words.stillness(game.review)}</dt><dd>"€{tip.for_stillness}"</dd></div>
    <div><dt>"Served by the {tip.share.ordinal} push"</dt><dd>{tip.share.factor}</dd></div>
    <div class="sum"><dt>"Tip"</dt><dd>"€{tip.euros()}"</dd></div>
  </dl>
}
