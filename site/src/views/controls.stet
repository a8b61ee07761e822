// What's said about the round, and the buttons that play it.
import icons { Icon }
import ../current
import ../ear
import ../game
import ../narration
import ../practice { Practice, deals_in_practice }
import ../ride { Ride }
import ../round { Round }
import ../rungs
import ../training
import ./scorecard { Scorecard }

pub view News() {
  match current.session {
    :ride(ride) => <RideNews ride={ride}/>
    :practice(practice) => <PracticeNews practice={practice}/>
  }
}

view RideNews(ride: Ride) {
  <div class="narrator" class.yours={game.is_your_turn} role="status">
    if ride.is_humming() {
      <p>{narration.of_bidding(ride.round)}</p>
    } else if ride.stage == :singing and ride.round.showdown is some(showdown) {
      <p>{narration.of_challenge(showdown)}</p>
    } else if ride.outcomes.last() is some(outcome) {
      <p>{narration.of_count(outcome.showdown)}</p>
      <p class="aside">{narration.of_payment(outcome)}</p>
    }
  </div>
}

view PracticeNews(practice: Practice) {
  <div class="narrator" role="status">
    if practice.stage.is_humming() {
      <p>"How many of each pitch do the four hands hold?"</p>
      <p class="sum">"Your guesses: "<b>{narration.of_guesses(practice)}</b></p>
    } else if practice.stage == :singing {
      <p>"You answer, and the hands are sung."</p>
    } else if practice.scores.last() is some(score) {
      <p class="score">"You have {narration.misses(score.misses(:you))}."</p>
    }
  </div>
  if practice.stage == :settled { <Scorecard practice={practice}/> }
}

pub view Hearing() {
  <p class="hearing">
    if not current.has_started {
      "Tune your ear: press a number to hear that many voices"
    } else if current.stage.is_humming() {
      {narration.of_attention(ear.attention, current.stage == :hushed)}
    } else if current.is_replaying {
      {narration.of_replay(ear.attention, current.replay)}
    } else {
      "The cards as they really were"
    }
  </p>
}

pub view Tools() {
  <div class="tools">
    if current.stage.is_humming() {
      <Sweep/>
      <button disabled={rungs.to_compare is none} on.click={rungs.compare()}>
        <Icon name={icons.scale}/>
        if rungs.to_compare is some(bid) { "Compare {bid.label()}" } else { "Compare" }
      </button>
      <Hush/>
    } else if current.stage == :singing {
      <button class="skip" on.click={current.end_singing()}>"Skip the singing"</button>
    } else {
      <button class="replay" aria-pressed={current.is_replaying} on.click={current.toggle_replay()}>
        <Icon name={icons.rotate_ccw}/>
        "Listen again"
      </button>
      <button
        aria-pressed={current.replay == :unmasked}
        disabled={not current.is_replaying}
        on.click={current.toggle_gear()}
      >
        <Icon name={icons.cog}/>
        "Stop the gear"
      </button>
      <Sweep/>
    }
  </div>
}

view Sweep() {
  <button class="sweep" disabled={not current.has_hum} on.click={ear.sweep()}>
    <Icon name={icons.ear}/>
    "Sweep"
  </button>
}

view Hush() {
  live price = current.session.price_of_hush()

  <button class="hush" disabled={not current.session.can_hush()} on.click={current.hush()}>
    if current.stage == :hushed { <TimeLeft/> }
    <Icon name={icons.mic_off}/>
    if @price == 0 { "Hush" } else { "Hush " <small>{narration.pence(@price)}</small> }
  </button>
}

// This follows the game's clock, since a CSS animation would run on in a hidden tab.
view TimeLeft() {
  var share = 1.0

  task shrink {
    loop {
      _ = await Window.next_frame()
      @share = current.share_of_hush_left()
    }
  }

  <i class="time-left" style.scale="{@share} 1"></i>
}

pub view Moves() {
  <div class="moves">
    match current.session {
      :ride(ride) if ride.is_humming() => <Bidding round={ride.round}/>
      :ride(_) => <GoOn label="Ride on"/>
      :practice(practice) => <PracticeMoves practice={practice}/>
    }
  </div>
}

view Bidding(round: Round) {
  <button
    class="challenge"
    disabled={not round.allows(:you, :challenge)}
    on.click={game.challenge()}
  >
    if game.last_bid is some(bid) and game.is_your_turn {
      "Challenge {bid.label()}"
    } else {
      "Challenge"
    }
  </button>
  <button
    class="primary"
    disabled={game.choice is none or not game.is_your_turn}
    on.click={game.raise()}
  >
    if game.choice is some(bid) { "Claim {bid.label()}" } else { "Pick a claim" }
  </button>
}

// Each button keeps a place of its own, so that a double click on one can't press another.
view PracticeMoves(practice: Practice) {
  live is_last = practice.deal_number() == deals_in_practice

  <button class="leave" on.click={current.leave_practice()}>"Leave"</button>
  <button class="primary" disabled={not practice.stage.is_humming()} on.click={training.answer()}>
    "Answer"
  </button>
  <GoOn label={if @is_last { "Standings" } else { "Next deal" }}/>
}

view GoOn(label: Str) {
  <button
    class="primary go-on"
    disabled={current.stage != :settled}
    autofocus={current.stage == :settled}
    on.click={current.go_on()}
  >
    {label}
  </button>
}
