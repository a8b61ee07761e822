// Cards in the Dark, a bluffing game that's played by ear.
import ./views/board { Board }
import ./views/controls { Moves, Narrator }

view Page() {
  <div class="page dark">
    <header class="top"><h1>"Cards in the Dark"</h1></header>
    <main class="ride">
      <Narrator/>
      <section class="panel" aria-label="Your play"><Board/><Moves/></section>
    </main>
  </div>
}
