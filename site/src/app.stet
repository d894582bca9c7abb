// A game in which the player banks a soufflé across a counter, and tries to deliver it standing.
import icons { Icon }
import widgets/tabs
import ./chooser { ChooseButton, Chooser }
import ./closeup { Closeup }
import ./controls { Controls }
import ./game
import ./help { Help }
import ./keys
import ./mode_switch { ModeSwitch }
import ./navigation
import ./paper { Paper }
import ./practice
import ./rules/scores { most_stars }
import ./scene { Scene }
import ./service
import ./shield { Shield }
import ./sound
import ./table_tabs { TableTabs }
import ./tally { Tally, TipRow }
import ./ticket { Ticket }
import ./trace { Trace }

var shows_help = false

live shows_dialog =
  practice.shows_paper or service.shows_paper or navigation.shows_chooser or @shows_help

view Page() {
  <main
    class="bistro dark"
    on.keydown={keys.press(event)}
    on.pointerup={shield.note_release(event, @shows_dialog)}
    on.mousedown={if not @shows_dialog { shield.catch_slow_click(event) }}
  >
    <Header/>
    if game.is_dinner {
      <div class="service"><Service/></div>
    } else {
      <tabs.Panel id="tables" class="service"><Service/></tabs.Panel>
    }
    if practice.shows_paper { <Paper on.close={practice.close_paper()}/> }
    if service.shows_paper { <Paper on.close={service.close_paper()}/> }
    if navigation.shows_chooser { <Chooser on.close={navigation.close_chooser()}/> }
    if @shows_help { <Help on.close={@shows_help = false}/> }
    <Shield/>
  </main>
}

view Service() {
  <div class="floor">
    <Scene/>
    <Trace/>
  </div>
  <div class="sideboard">
    <Closeup/>
    <Controls/>
    <Ticket/>
  </div>
}

view Header() {
  <header>
    <hgroup>
      <h1>"Slide the Soufflé"</h1>
      <p>"The waiter has gone home. Dessert must go on."</p>
    </hgroup>
    <ModeSwitch/>
    if game.is_dinner {
      <TipRow/>
      <Tally/>
      <ChooseButton/>
    } else {
      <TableTabs/>
      <button class="total" aria-haspopup="dialog" on.click={practice.open_paper()}>
        "★ {practice.scores.value.total()} of {most_stars}"
      </button>
    }
    <button
      class="icon"
      aria-label="Sound"
      aria-pressed={sound.is_on.value}
      on.click={sound.toggle()}
    >
      <Icon name={if sound.is_on.value { icons.volume_2 } else { icons.volume_x }}/>
    </button>
    <button class="icon" aria-label="How to play" on.click={@shows_help = true}>
      <Icon name={icons.circle_question_mark}/>
    </button>
  </header>
}
