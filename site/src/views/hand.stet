// A miner's cards.
import ../cards { Pitch, hand_of }
import ../current
import ../miners { Miner }

pub view Hand(miner: Miner) {
  live sung_count = hand_of(current.sung, miner).size
  live face_up = if miner == :you {
    current.session.your_hand()
  } else {
    hand_of(current.sung, miner)
  }

  live challenged = current.round?.showdown?.bid.pitch

  <ul
    class="hand"
    class.own={miner == :you}
    class.hushed={miner == :you and current.stage == :hushed}
    aria-label={if miner == :you { "Your hand" } else { "{miner.label}'s hand" }}
  >
    for i in 0..current.level.hand_size {
      if @face_up.get(i) is some(card) {
        <li
          class="playing-card face pitch-{card.pitch.name}"
          class.sounding={current.singer == miner and i == @sung_count - 1}
          class.counted={i < @sung_count and card.pitch == @challenged}
          class.beside-the-point={
            current.stage == :settled and @challenged is some(pitch) and card.pitch != pitch
          }
        >
          <Ripple pitch={card.pitch}/>
          <span>{card.pitch.label}</span>
        </li>
      } else {
        <li class="playing-card back" aria-label="A hidden card"></li>
      }
    }
  </ul>
}

// A higher pitch has a tighter ripple, so that cards can be told apart without their colors.
table ripple_of(pitch: Pitch) -> Literal {
  :coal   => "M2 12q9-18 18 0t18 0"
  :iron   => "M2 12q6-18 12 0t12 0 12 0"
  :copper => "M2 12q4.5-18 9 0t9 0 9 0 9 0"
  :silver => "M2 12q3-18 6 0t6 0 6 0 6 0 6 0 6 0"
  :gold   => "M2 12q2.25-18 4.5 0t4.5 0 4.5 0 4.5 0 4.5 0 4.5 0 4.5 0 4.5 0"
}

pub view Ripple(pitch: Pitch) {
  <svg class="ripple" viewBox="0 0 40 24" aria-hidden="true"><path d={ripple_of(pitch)}/></svg>
}
