// The board has a ladder for each pitch, and a rung on it for each claim or guess that could be
// made.
import ../cards { Pitch, Voices, copies_in_pack }
import ../current
import ../ear
import ../rungs
import ./flames { Flame }
import ./hand { Ripple }

pub view Board() {
  live has_guesses = current.session is :practice(_)

  <div class="board" role="group" aria-label={if @has_guesses { "Guesses" } else { "Claims" }}>
    for pitch in Pitch.all {
      <div class="ladder pitch-{pitch.name}" class.attended={ear.attention.pitch() == pitch}>
        <div class="rungs">
          <Flame pitch={pitch}/>
          for count in 1..=copies_in_pack {
            // A guess is a new button, so that a number that you tuned to doesn't keep the focus.
            <Rung key={rungs.purpose == :guessing} pitch={pitch} count={count}/>
          }
        </div>
        // This is below the rungs, so that a flame still stands as tall as its count.
        if @has_guesses { <Rung pitch={pitch} count={0}/> }
        <Lean pitch={pitch}/>
      </div>
    }
  </div>
}

view Lean(pitch: Pitch) {
  <button
    class="foot plain"
    aria-label="Lean toward {pitch.label}"
    aria-pressed={ear.attention == :leaning(pitch)}
    disabled={not current.has_hum}
    on.click={ear.toggle_lean(pitch)}
  >
    <Ripple pitch={pitch}/>
    {pitch.label}
  </button>
}

view Rung(pitch: Pitch, count: Voices) {
  live state = rungs.state_of(pitch, count)
  live mark = current.session.mark_on(pitch, count)

  <button
    id={rungs.id_of(pitch, count)}
    class="rung plain"
    class.zero={count == 0}
    class.standing={@mark?.is_standing == true}
    class.counted={1 <= count <= current.sung.count(card => card.pitch == pitch)}
    class.at-issue={current.round?.last_bid()?.pitch == pitch}
    tabindex={if @state.is_tab_stop { 0 } else { -1 }}
    aria-label="{count} {pitch.label}"
    aria-pressed={@state.is_pressed}
    disabled={not @state.is_enabled}
    on.click={rungs.press(pitch, count)}
  >
    <b>{count}</b>
    if @mark is some(mark) { <small class="claimant">{mark.miner.label}</small> }
  </button>
}
