// The board has a ladder for each pitch, and a rung on it for each claim or guess that could be
// made.
import ../bids { Bid, lowest_raise }
import ../cards { Pitch, Voices, copies_in_pack }
import ../current
import ../ear
import ../game
import ../miners { Miner }
import ../training
import ./flames { Flame }
import ./hand { Ripple }

// The Tab key stops at just one rung, and the arrow keys go on from there.
live tab_stop = if current.is_tuning {
  ear.tuned else lowest_raise(none)
} else {
  game.choice else lowest_raise(game.last_bid)
}

pub view Board() {
  <div class="board" role="group" aria-label={if training.is_on { "Guesses" } else { "Claims" }}>
    for pitch in Pitch.all {
      <div class="ladder pitch-{pitch.name}" class.attended={ear.attention.pitch() == pitch}>
        <div class="rungs">
          <Flame pitch={pitch}/>
          for count in 1..=copies_in_pack {
            if training.is_guessing {
              <GuessRung pitch={pitch} count={count}/>
            } else {
              <Rung bid={Bid { count, pitch }}/>
            }
          }
        </div>
        // This is below the rungs, so that a flame still stands as tall as its count.
        if training.is_on { <GuessRung pitch={pitch} count={0}/> }
        <Lean pitch={pitch}/>
      </div>
    }
  </div>
}

view Lean(pitch: Pitch) {
  <button
    class="foot plain"
    aria-label="Lean toward {pitch.label}"
    aria-pressed={ear.attention == :leaning(pitch)}
    disabled={not current.has_hum}
    on.click={ear.toggle_lean(pitch)}
  >
    <Ripple pitch={pitch}/>
    {pitch.label}
  </button>
}

view Rung(bid: Bid) {
  live is_chosen = if current.is_tuning {
    ear.attention == :imagining(bid)
  } else {
    game.choice == bid
  }

  live last_bid = current.round?.last_bid()
  live is_answer = training.guess_on(bid.pitch) == bid.count
  live claimant: Miner? = current.round?.calls.first_where(call => call.bid == bid)?.miner

  <button
    id="rung-{bid.rank()}"
    class="rung plain"
    class.standing={@last_bid == bid or @is_answer}
    class.counted={bid.count <= current.sung.count(card => card.pitch == bid.pitch)}
    class.at-issue={@last_bid?.pitch == bid.pitch}
    tabindex={if bid == @tab_stop { 0 } else { -1 }}
    aria-label={bid.label()}
    aria-pressed={@is_chosen}
    disabled={not current.is_tuning and not game.is_open(bid)}
    on.click={if current.is_tuning { ear.imagine(bid) } else { game.press(bid) }}
  >
    <b>{bid.count}</b>
    if @claimant is some(claimant) { <small class="claimant">{claimant.label}</small> }
    if @is_answer { <small class="claimant">"You"</small> }
  </button>
}

view GuessRung(pitch: Pitch, count: Voices) {
  live is_guess = training.guess_on(pitch) == count
  live is_answer = @is_guess and not training.is_guessing

  <button
    id="guess-{pitch.name}-{count}"
    class="rung plain"
    class.zero={count == 0}
    class.standing={@is_answer}
    tabindex={if @is_guess and pitch == training.cursor { 0 } else { -1 }}
    aria-label="{count} {pitch.label}"
    aria-pressed={@is_guess and training.is_guessing}
    disabled={training.practice?.can_guess(pitch, count) != true}
    on.click={training.guess(pitch, count)}
  >
    <b>{count}</b>
    if @is_answer { <small class="claimant">"You"</small> }
  </button>
}
