// The inside of the cage, with the rivals facing you and the shaft sliding by behind them.
import ../current
import ../miners { Miner }
import ../narration { pence }
import ../round { Round }
import ./controls { News }
import ./hand { Hand }
import ./portraits { Portrait }
import ./surface { Results }
import ./welcome { Welcome }

pub view Cage() {
  <section class="cage" class.lit={not current.is_humming} aria-label="The cage">
    <Shaft/>
    <div class="rivals">
      for miner in Miner.all {
        if miner != :you { <Rival miner={miner}/> }
      }
    </div>
    if current.is_over {
      <Results/>
    } else if current.has_started {
      <div class="news"><News/></div>
      <OwnPlace/>
    } else {
      <Welcome/>
    }
  </section>
}

view OwnPlace() {
  live pot = current.session.pot()

  <div class="own-place">
    <div class="own-money">
      <Nameplate miner={:you}/>
      if @pot > 0 { <p class="pot">"{pence(@pot)} in the pot"</p> }
    </div>
    <Hand miner={:you}/>
  </div>
}

view Shaft() {
  live is_daylight = current.session.is_at_surface()

  <div class="shaft" aria-hidden="true">
    <div class="rock"></div>
    <div class="glow"></div>
    if @is_daylight { <div class="daylight"></div> }
    <div class="bars" class.open={@is_daylight}></div>
    <div class="gloom"></div>
  </div>
}

// From -1 on your left to 1 on your right. You face the middle.
fn position_of(miner: Miner) -> Int {
  seating = current.level.seating()
  if miner == seating.left { -1 } else if miner == seating.right { 1 } else { 0 }
}

view Rival(miner: Miner) {
  live turn = current.singer else current.round?.turn else Miner.you
  live gaze = if @turn == :you { 0 } else { (position_of(@turn) - position_of(miner)).clamp(-1, 1) }

  <div
    class="rival"
    role="group"
    aria-label={miner.label}
    style.translate="{100 * position_of(miner)}%"
  >
    <div class="bust" class.singing={current.singer == miner}>
      <Portrait miner={miner} gaze={@gaze}/>
      if not current.is_over and current.round is some(round) {
        <Speech miner={miner} round={round}/>
      }
    </div>
    <Nameplate miner={miner}/>
    if not current.has_started {
      <p class="reputation">{miner.reputation}</p>
    } else if not current.is_over {
      <Hand miner={miner}/>
    }
  </div>
}

view Speech(miner: Miner, round: Round) {
  if round.showdown?.challenger == miner {
    <p class="speech challenging">"Sing them out!"</p>
  } else if current.stage.is_humming() and round.turn == miner {
    <p class="speech thinking" aria-label="Thinking">"· · ·"</p>
  } else if round.calls.last_where(call => call.miner == miner) is some(call) {
    <p class="speech pitch-{call.bid.pitch.name}" class.passed={call.bid != round.last_bid()}>
      {call.bid.label()}
    </p>
  }
}

view Nameplate(miner: Miner) {
  <p class="nameplate" class.speaking={current.stage.is_humming() and current.round?.turn == miner}>
    <b>{miner.label}</b>
    if current.has_started and current.session.purse(miner) is some(purse) {
      <span class="purse" title="Pence">{purse}</span>
    }
  </p>
}
