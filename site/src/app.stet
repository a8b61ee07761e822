// Cards in the Dark, a bluffing game that's played by ear.
import ./views/board { Board }
import ./views/cage { Cage }
import ./views/controls { Hearing, Moves, Tools }
import ./views/depth { Depth }

view Page() {
  <div class="page dark">
    <header class="top"><h1>"Cards in the Dark"</h1><Depth/></header>
    <main class="ride">
      <Cage/>
      <section class="panel" aria-label="Your play"><Hearing/><Board/><Tools/><Moves/></section>
    </main>
  </div>
}
