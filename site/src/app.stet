import ./controls { Controls }
import ./scene { Scene }
import ./ticket { Ticket }

view Page() {
  <main class="bistro dark">
    <header><h1>"Slide the Soufflé"</h1></header>
    <div class="floor"><Scene/></div>
    <div class="sideboard">
      <Controls/>
      <Ticket/>
    </div>
  </main>
}
