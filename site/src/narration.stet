// The sentences that say what's happening.
import ./attention { Attention, Replay }
import ./miners { Miner }
import ./practice { Practice, deals_in_practice }
import ./ride { Outcome, Ride }
import ./round { Round, Showdown }
import ./session { Session }

pub fn pence(count: Int) -> Text { count.with_noun("penny", "pence") }

pub fn misses(count: Int) -> Text { count.with_noun("miss", "misses") }

// As in "You claim" and "Bryn claims".
fn does(miner: Miner, verb: Str) -> Text {
  if miner == :you { "You {verb}" } else { "{miner.label} {verb}s" }
}

fn object(miner: Miner) -> Str {
  if miner == :you { "you" } else { miner.label }
}

pub fn of_attention(attention: Attention, is_hushed: Bool) -> Text {
  match attention {
    :open if is_hushed => "You hush, and hear only the others"
    :open => "You hear the whole hum"
    :leaning(pitch) if is_hushed => "You hush, and lean toward {pitch.label}"
    :leaning(pitch) => "You lean toward {pitch.label}"
    :imagining(bid) => "You imagine exactly {bid.label()}"
  }
}

pub fn of_replay(attention: Attention, replay: Replay) -> Text {
  heard = of_attention(attention, false)
  if attention is :imagining(_) { return heard }
  if replay == :unmasked { "{heard}, with the gear stopped" } else { "{heard} again" }
}

pub fn of_bidding(round: Round) -> Text {
  call = round.calls.last() else {
    return if round.turn == :you {
      "You open. Listen, then pick a claim."
    } else {
      "{round.turn.label} opens."
    }
  }

  said = "{does(call.miner, "claim")} {call.bid.label()}."
  if round.turn == :you {
    "{said} Raise or challenge."
  } else {
    "{said} Over to {round.turn.label}."
  }
}

pub fn of_challenge(showdown: Showdown) -> Text {
  whose = if showdown.claimant == :you { "your" } else { "{showdown.claimant.label}'s" }
  "{does(showdown.challenger, "challenge")} {whose} {showdown.bid.label()}."
}

pub fn of_count(showdown: Showdown) -> Text {
  found = match showdown.found {
    0 => "There's no"
    1 => "There's 1"
    else => "There are {showdown.found}"
  }

  verdict = if showdown.bid_stands() { "stands" } else { "falls" }
  "{found} {showdown.bid.pitch.label}, so the claim of {showdown.bid.count} {verdict}."
}

pub fn of_payment(outcome: Outcome) -> Text {
  (loser, winner) = (outcome.showdown.loser(), outcome.showdown.winner())
  paid = if outcome.paid == 0 {
    "{loser.label} can't pay {object(winner)} a penny."
  } else {
    "{does(loser, "pay")} {object(winner)} {pence(outcome.paid)}."
  }

  if outcome.pot == 0 { return paid }
  "{paid} {does(winner, "take")} the hush money too, {pence(outcome.pot)}."
}

// As in "level 4, 11 pence".
pub fn of_progress(ride: Ride) -> Text { "level {Int(ride.level) + 1}, {pence(ride.purse(:you))}" }

pub fn of_guesses(practice: Practice) -> Text {
  "{practice.guesses.voices.sum()} of {Miner.all.size * practice.level.hand_size} cards"
}

pub table ordinal(place: Int) -> Str {
  1    => "1st"
  2    => "2nd"
  3    => "3rd"
  else => "4th"
}

// What follows the level's name, at the top of the page.
pub fn of_level(session: Session) -> Text {
  match session {
    :ride(ride) => "{ride.level.meters} m down · stake {pence(ride.level.stake)}"
    :practice(practice) => "Practice · deal {practice.deal_number()} of {deals_in_practice}"
  }
}

// What a miner's place in the standings goes by.
pub fn of_total(session: Session, miner: Miner) -> Text {
  match session {
    :ride(ride) => pence(ride.purse(miner))
    :practice(practice) => misses(practice.misses(miner))
  }
}

pub fn of_result(session: Session) -> Text {
  winners = Miner.all.filter(miner => session.place(miner) == 1)
  match session {
    :ride(_) => "Daylight. {of_winners(winners, "ride")}"
    :practice(_) => of_winners(winners, "practice")
  }
}

fn of_winners(winners: [Miner], contest: Str) -> Text {
  if winners is [only] { return "{does(only, "win")} the {contest}." }
  names = winners.map(miner => miner.label)
  "{names[..names.size - 1].join(", ")} and {names[names.size - 1]} share the win."
}
