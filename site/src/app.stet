import ./controls { Controls }
import ./keys
import ./scene { Scene }
import ./ticket { Ticket }

view Page() {
  <main class="bistro dark" on.keydown={keys.press(event)}>
    <header><h1>"Slide the Soufflé"</h1></header>
    <div class="floor"><Scene/></div>
    <div class="sideboard">
      <Controls/>
      <Ticket/>
    </div>
  </main>
}
