// The board has a ladder for each pitch, and a rung on it for each claim that could be made.
import ../bids { Bid, lowest_raise }
import ../cards { Pitch, copies_in_pack }
import ../current
import ../ear
import ../game
import ./flames { Flame }
import ./hand { Ripple }

// The Tab key stops at just one rung, and the arrow keys go on from there.
live tab_stop = if game.choice is not none { game.choice } else { lowest_raise(game.last_bid) }

pub view Board() {
  <div class="board" role="group" aria-label="Claims">
    for pitch in Pitch.all {
      <div class="ladder pitch-{pitch.name}" class.attended={ear.attention.pitch() == pitch}>
        <div class="rungs">
          <Flame pitch={pitch}/>
          for count in 1..=copies_in_pack { <Rung bid={Bid { count, pitch }}/> }
        </div>
        <Lean pitch={pitch}/>
      </div>
    }
  </div>
}

view Lean(pitch: Pitch) {
  <button
    class="foot plain"
    aria-label="Lean toward {pitch.label}"
    aria-pressed={ear.attention == :leaning(pitch)}
    disabled={not current.is_humming}
    on.click={ear.toggle_lean(pitch)}
  >
    <Ripple pitch={pitch}/>
    {pitch.label}
  </button>
}

view Rung(bid: Bid) {
  live is_chosen = if current.has_started {
    game.choice == bid
  } else {
    ear.attention == :imagining(bid)
  }

  live call = game.ride.round.calls.first_where(call => call.bid == bid)

  <button
    id="rung-{bid.rank()}"
    class="rung plain"
    class.standing={game.last_bid == bid}
    class.counted={bid.count <= current.sung.count(card => card.pitch == bid.pitch)}
    class.at-issue={game.last_bid?.pitch == bid.pitch}
    tabindex={if bid == @tab_stop { 0 } else { -1 }}
    aria-label={bid.label()}
    aria-pressed={@is_chosen}
    disabled={not game.is_open(bid)}
    on.click={game.press(bid)}
  >
    <b>{bid.count}</b>
    if @call is some(call) { <small class="claimant">{call.miner.label}</small> }
  </button>
}
