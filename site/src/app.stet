import ./scene { Scene }

view Page() {
  <main class="bistro dark">
    <header><h1>"Slide the Soufflé"</h1></header>
    <Scene table={:zigzag}/>
  </main>
}
