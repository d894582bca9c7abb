// A game in which the player banks a soufflé across a counter, and tries to deliver it standing.
import widgets/tabs
import ./closeup { Closeup }
import ./controls { Controls }
import ./game
import ./keys
import ./rules/scores { most_stars }
import ./scene { Scene }
import ./table_tabs { TableTabs }
import ./ticket { Ticket }
import ./trace { Trace }

view Page() {
  <main class="bistro dark" on.keydown={keys.press(event)}>
    <header>
      <h1>"Slide the Soufflé"</h1>
      <TableTabs/>
      <b class="total">"★ {game.scores.value.total()} of {most_stars}"</b>
    </header>
    <tabs.Panel id="tables" class="service">
      <div class="floor"><Scene/><Trace/></div>
      <div class="sideboard">
        <Closeup/>
        <Controls/>
        <Ticket/>
      </div>
    </tabs.Panel>
  </main>
}
