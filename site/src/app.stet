// Cards in the Dark, a bluffing game that's played by ear.
import widgets/dialog
import ./current
import ./focus
import ./game
import ./kept
import ./keys
import ./practice { Practice }
import ./record
import ./ride { Ride }
import ./rivals
import ./settings
import ./speaker { Speaker }
import ./tallies
import ./views/board { Board }
import ./views/cage { Cage }
import ./views/controls { Hearing, Moves, Tools }
import ./views/depth { Depth }
import ./views/help { Help }
import ./views/my_ear { MyEar }
import ./views/sound_controls { SoundControls }
import ./views/surface { Logbook }
import ./web_audio { WebAudio }

with Speaker = WebAudio {}

// Whichever handler or task moves for a rival, `next_move` chose that move, in that very position.
claim before Ride.play(position, miner, move) {
  miner == :you or any rivals.next_move(asked, _, _) returned chosen {
    identical(asked, position) and chosen == move
  }
}

// The tallies only ever get the score of an answer that has just been accepted.
claim before tallies.add(score, _) {
  any Practice.answer(_) returned some(accepted) { accepted == score }
}

// They're only cleared once you've confirmed it.
claim before tallies.clear() { dialog.confirm returned true }

// A ride only starts if none is waiting, or you've agreed to give that one up.
claim before game.start() {
  kept.waiting_now() returned none or dialog.confirm returned true
}

// What you carry on is just what the browser holds.
claim before game.carry_on(carried) {
  any kept.waiting_now() returned some(waiting) { identical(waiting, carried) }
}

// A ride only goes in your record from the tab that has it, as it stops being kept.
claim before record.add(_) {
  any kept.keep(place) returned true { place is none }
}

task follow_volume {
  restart on settings.volume

  // Squaring makes equal steps of the slider sound more nearly equal.
  Speaker.set_volume((F64(settings.volume) / 100.0).powi(2))
}

view Page() {
  <div
    class="page dark"
    class.playing={current.has_started and not current.is_over}
    class.over={current.is_over}
    role="presentation"
    on.click={Speaker.wake()}
    on.keydown={
      Speaker.wake()
      keys.press(event)
    }
  >
    <header class="top">
      <h1>"Cards in the Dark"</h1>
      if current.has_started { <Depth/> }
      <SoundControls/>
      <Help/>
    </header>
    <main class="ride">
      <Cage/>
      if not current.is_over {
        <Panel/>
      } else if current.session is :ride(ride) {
        <Logbook outcomes={ride.outcomes}/>
      } else {
        <MyEar></MyEar>
      }
    </main>
    <dialog.ConfirmDialog/>
  </div>
}

view Panel() {
  <section class="panel" aria-label="Your play">
    <Hearing/>
    <Board/>
    if current.has_started {
      <Tools/>
      <Moves/>
    }
  </section>
}
