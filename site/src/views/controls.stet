// What's said about the round, and the buttons that play it.
import icons { Icon }
import ../current
import ../ear
import ../game
import ../narration
import ../ride { hush_price }

pub view Narrator() {
  <div class="narrator" class.yours={game.is_your_turn} role="status">
    if current.stage.is_humming() {
      <p>{narration.of_bidding(game.ride.round)}</p>
    } else if current.stage == :singing and game.ride.round.showdown is some(showdown) {
      <p>{narration.of_challenge(showdown)}</p>
    } else if game.ride.outcomes.last() is some(outcome) {
      <p>{narration.of_count(outcome.showdown)}</p>
      <p class="aside">{narration.of_payment(outcome)}</p>
    }
  </div>
}

pub view Hearing() {
  <p class="hearing">
    if not current.has_started {
      "Tune your ear: press a number to hear that many voices"
    } else if current.stage.is_humming() {
      {narration.of_attention(ear.attention, current.stage == :hushed)}
    } else {
      "The cards as they really were"
    }
  </p>
}

pub view Tools() {
  <div class="tools">
    if current.stage.is_humming() {
      <button class="sweep" on.click={ear.sweep()}><Icon name={icons.ear}/>"Sweep"</button>
      <button disabled={game.to_compare is none} on.click={game.compare()}>
        <Icon name={icons.scale}/>
        if game.to_compare is some(bid) { "Compare {bid.label()}" } else { "Compare" }
      </button>
      <Hush/>
    } else if current.stage == :singing {
      <button class="skip" on.click={current.end_singing()}>"Skip the singing"</button>
    }
  </div>
}

view Hush() {
  <button class="hush" disabled={not game.ride.can_hush()} on.click={current.hush()}>
    if current.stage == :hushed { <TimeLeft/> }
    <Icon name={icons.mic_off}/>
    "Hush "
    <small>{narration.pence(hush_price)}</small>
  </button>
}

// This follows the game's clock, since a CSS animation would run on in a hidden tab.
view TimeLeft() {
  var share = 1.0

  task shrink {
    loop {
      _ = await Window.next_frame()
      @share = current.share_of_hush_left()
    }
  }

  <i class="time-left" style.scale="{@share} 1"></i>
}

pub view Moves() {
  <div class="moves">
    if current.stage.is_humming() {
      <button
        class="challenge"
        disabled={not game.ride.round.allows(:you, :challenge)}
        on.click={game.challenge()}
      >
        if game.last_bid is some(bid) and game.is_your_turn {
          "Challenge {bid.label()}"
        } else {
          "Challenge"
        }
      </button>
      <button
        class="primary"
        disabled={game.choice is none or not game.is_your_turn}
        on.click={game.raise()}
      >
        if game.choice is some(bid) { "Claim {bid.label()}" } else { "Pick a claim" }
      </button>
    } else {
      <button
        class="primary go-on"
        disabled={current.stage != :settled}
        autofocus={current.stage == :settled}
        on.click={current.go_on()}
      >
        "Ride on"
      </button>
    }
  </div>
}
