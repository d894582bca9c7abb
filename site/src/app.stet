import ./closeup { Closeup }
import ./controls { Controls }
import ./keys
import ./scene { Scene }
import ./ticket { Ticket }
import ./trace { Trace }

view Page() {
  <main class="bistro dark" on.keydown={keys.press(event)}>
    <header><h1>"Slide the Soufflé"</h1></header>
    <div class="floor"><Scene/><Trace/></div>
    <div class="sideboard">
      <Closeup/>
      <Controls/>
      <Ticket/>
    </div>
  </main>
}
