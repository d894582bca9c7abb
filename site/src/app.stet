// A game in which the player banks a soufflé across a counter, and tries to deliver it standing.
import icons { Icon }
import widgets/tabs
import ./chooser { ChooseButton, Chooser }
import ./closeup { Closeup }
import ./controls { Controls, PracticeButtons, ServiceButton }
import ./help { Help }
import ./keys
import ./mode
import ./mode_switch { ModeSwitch }
import ./navigation
import ./paper { PracticePaper, ServicePaper }
import ./practice
import ./route { LastTry }
import ./rules/scores { most_stars }
import ./scene { Scene, UnsavedPush }
import ./service
import ./shield { Shield }
import ./sound
import ./table_tabs { TableTabs }
import ./tally { Tally, TipRow }
import ./ticket { PracticeTicket, ServiceTicket }
import ./trace { Trace }

var shows_help = false

live shows_dialog =
  practice.shows_paper or service.shows_paper or navigation.shows_chooser or @shows_help

view Page() {
  <main
    class="bistro dark"
    on.keydown={keys.press(event)}
    on.pointerup={shield.note_release(event, @shows_dialog)}
    on.mousedown={if not @shows_dialog { shield.catch_slow_click(event) }}
  >
    <Header/>
    match mode.current {
      :practice => <Practice/>
      :dinner => <Service/>
    }
    if practice.shows_paper { <PracticePaper on.close={practice.close_paper()}/> }
    if service.shows_paper { <ServicePaper on.close={service.close_paper()}/> }
    if navigation.shows_chooser { <Chooser on.close={navigation.close_chooser()}/> }
    if @shows_help { <Help on.close={@shows_help = false}/> }
    <Shield/>
  </main>
}

view Practice() {
  <tabs.Panel id="tables" class="service">
    <div class="floor">
      <Scene under_guide={LastTry}/>
      <Trace/>
    </div>
    <div class="sideboard">
      <Closeup/>
      <Controls><PracticeButtons/></Controls>
      <PracticeTicket/>
    </div>
  </tabs.Panel>
}

view Service() {
  <div class="service">
    <div class="floor">
      <Scene notice={UnsavedPush}/>
      <Trace/>
    </div>
    <div class="sideboard">
      <Closeup/>
      <Controls><ServiceButton/></Controls>
      <ServiceTicket/>
    </div>
  </div>
}

view Header() {
  <header>
    <hgroup>
      <h1>"Slide the Soufflé"</h1>
      <p>"The waiter has gone home. Dessert must go on."</p>
    </hgroup>
    <ModeSwitch/>
    match mode.current {
      :practice => {
        <TableTabs/>
        <button class="total" aria-haspopup="dialog" on.click={practice.open_paper()}>
          "★ {practice.scores.value.total()} of {most_stars}"
        </button>
      }
      :dinner => {
        <TipRow/>
        <Tally/>
        <ChooseButton/>
      }
    }
    <button
      class="icon"
      aria-label="Sound"
      aria-pressed={sound.is_on.value}
      on.click={sound.toggle()}
    >
      <Icon name={if sound.is_on.value { icons.volume_2 } else { icons.volume_x }}/>
    </button>
    <button class="icon" aria-label="How to play" on.click={@shows_help = true}>
      <Icon name={icons.circle_question_mark}/>
    </button>
  </header>
}
