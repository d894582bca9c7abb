// A game in which the player banks a soufflé across a counter, and tries to deliver it standing.
import widgets/tabs
import ./closeup { Closeup }
import ./controls { Controls }
import ./game
import ./keys
import ./paper { Paper }
import ./rules/scores { most_stars }
import ./scene { Scene }
import ./table_tabs { TableTabs }
import ./ticket { Ticket }
import ./trace { Trace }

view Page() {
  var shows_paper = false

  <main class="bistro dark" on.keydown={keys.press(event)}>
    <header>
      <h1>"Slide the Soufflé"</h1>
      <TableTabs/>
      <button class="total" aria-haspopup="dialog" on.click={@shows_paper = true}>
        "★ {game.scores.value.total()} of {most_stars}"
      </button>
    </header>
    <tabs.Panel id="tables" class="service">
      <div class="floor"><Scene/><Trace/></div>
      <div class="sideboard">
        <Closeup/>
        <Controls on.read_paper={@shows_paper = true}/>
        <Ticket/>
      </div>
    </tabs.Panel>
    if @shows_paper { <Paper on.close={@shows_paper = false}/> }
  </main>
}
