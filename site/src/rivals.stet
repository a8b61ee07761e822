// How a rival chooses a move or a guess, from nothing but their senses and the claim on the table.
import json { Json }
import random { Rng }
import ./bids { Bid, least_raise }
import ./cards { Card, Chord, Pitch, chord_of, fits_pack, hand_of }
import ./gear { Gear }
import ./miners { Miner }
import ./ride { Ride }
import ./round { Move }
import ./senses { Senses, sense }

// How well the rivals hear, which is the game's difficulty.
pub table Crew | label: Str | ear_error: F64 {
  weary        | "Weary"    | 0.7
  wakeful      | "Wakeful"  | 0.3
  sharp        | "Sharp"    | 0.08
}

pub Crew is Json

// `deafness` multiplies the crew's ear error, `bluffing` is the chance of a bluff on each turn, and
// `suspicion` tilts a close decision toward a challenge.
data Temper { deafness: F64, bluffing: F64, suspicion: F64 }

table temper_of(miner: Miner) -> Temper {
  :bryn => Temper { deafness: 1.4, bluffing: 0.03, suspicion: 0.2 }
  :mags => Temper { deafness: 0.6, bluffing: 0.1, suspicion: 0.0 }
  :jory => Temper { deafness: 1.0, bluffing: 0.35, suspicion: -0.1 }
  :you  => Temper { deafness: 1.0, bluffing: 0.0, suspicion: 0.0 }
}

// How badly this rival hears, on top of what the gear masks.
pub fn ear_error_of(miner: Miner, crew: Crew) -> F64 {
  // Nobody's ear is perfect.
  claim result >= 0.04

  crew.ear_error * temper_of(miner).deafness
}

// The ears are as the first screen describes them: Mags has the best, and Bryn the worst.
claim every crew: Crew {
  ear_error_of(:mags, crew) < ear_error_of(:jory, crew) < ear_error_of(:bryn, crew)
}

claim every miner: Miner {
  ear_error_of(miner, :sharp) < ear_error_of(miner, :wakeful) < ear_error_of(miner, :weary)
}

// Even a bluff has to have this much chance of being true.
const barely_credible = 0.15

// About how often a raise gets challenged.
const chance_of_challenge = 0.6

// The move of the miner whose turn it is.
pub fn next_move(ride: Ride, crew: Crew, edit rng: Rng) -> Move {
  // A rival never gets stuck on a move that the rules refuse.
  claim if ride.is_humming() { ride.round.allows(ride.round.turn, result) }

  // They listen with their own ear, and play in their own way.
  claim before sense(_, _, listener, ear_error) {
    listener == ride.round.turn and ear_error == ear_error_of(listener, crew)
  }

  claim before decide(_, _, temper, _) { identical(temper, temper_of(ride.round.turn)) }

  miner = ride.round.turn
  senses = sense(ride.round.all_cards(), ride.gear, miner, ear_error_of(miner, crew))
  decide(senses, ride.round.last_bid(), temper_of(miner), edit rng)
}

// A claim can't make a call that edits the generator, so this rolls a copy of it.
fn move_by(ride: Ride, crew: Crew, rng: Rng) -> Move {
  var spare = copy rng
  next_move(ride, crew, edit spare)
}

// `next_move` is handed the whole ride, but it uses only the claim on the table and what this
// rival senses. So it can't look at the true counts.
pub proof fn moves_by_senses_alone(a: Ride, b: Ride, miner: Miner, crew: Crew, rng: Rng) {
  require a.round.turn == miner, b.round.turn == miner, a.round.last_bid() == b.round.last_bid()
  require identical(
    sense(a.round.all_cards(), a.gear, miner, ear_error_of(miner, crew)),
    sense(b.round.all_cards(), b.gear, miner, ear_error_of(miner, crew)),
  )

  claim if move_by(a, crew, rng) returns move { move_by(b, crew, rng) == move }
}

// However the other three trade cards among themselves, a rival makes the same move.
pub proof fn moves_alike_whoever_holds_the_rest(
  a: Ride,
  b: Ride,
  miner: Miner,
  crew: Crew,
  rng: Rng,
) {
  require a.round.turn == miner, b.round.turn == miner, a.round.last_bid() == b.round.last_bid()
  require identical(a.gear, b.gear), chord_of(a.round.all_cards()) == chord_of(b.round.all_cards())
  require chord_of(hand_of(a.round.all_cards(), miner))
    == chord_of(hand_of(b.round.all_cards(), miner))

  claim if move_by(a, crew, rng) returns move { move_by(b, crew, rng) == move }
}

fn decide(senses: Senses, last: Bid?, temper: Temper, edit rng: Rng) -> Move {
  claim match result {
    :raise(bid) => bid.beats(last)
    :challenge => last is not none
  }

  raises = Pitch.all.filter_map(pitch => least_raise(pitch, last))
  safest = raises.max_by(bid => senses.chance_of(bid)) else return :challenge
  if last is some(doubted) and prefers_challenge(senses, doubted, safest, temper) {
    return :challenge
  }

  least_chance = if rng.chance(temper.bluffing) {
    barely_credible
  } else {
    senses.chance_of(safest) - 0.03
  }

  choices = raises.filter(bid => senses.chance_of(bid) >= least_chance)
  :raise(if choices.is_empty() { safest } else { choices[rng.below(choices.size)] })
}

// Compares what each move is expected to win, in stakes.
fn prefers_challenge(senses: Senses, last: Bid, raise: Bid, temper: Temper) -> Bool {
  from_challenge = 1.0 - 2.0 * senses.chance_of(last)
  from_raise = chance_of_challenge * (2.0 * senses.chance_of(raise) - 1.0)
  from_challenge + temper.suspicion > from_raise
}

// How many cards of each pitch a rival guesses that there are, in a practice.
pub fn guess(cards: [Card], gear: Gear, miner: Miner, crew: Crew) -> Chord {
  proved require fits_pack(cards)
  claim never panics

  // Nobody guesses fewer than they hold.
  claim every pitch: Pitch {
    result.on(pitch) >= cards.count(card => card.holder == miner and card.pitch == pitch)
  }

  // They listen with their own ear, and guess what seems likeliest.
  claim every pitch: Pitch {
    result.on(pitch) == sense(cards, gear, miner, ear_error_of(miner, crew)).likeliest(pitch)
  }

  claim before sense(_, _, listener, ear_error) {
    listener == miner and ear_error == ear_error_of(miner, crew)
  }

  senses = sense(cards, gear, miner, ear_error_of(miner, crew))
  var guessed = Chord {}
  for pitch in Pitch.all { guessed.voices[Int(pitch)] = senses.likeliest(pitch) }
  guessed
}

// `guess` is handed all the cards, but it uses only what this rival senses.
pub proof fn guesses_by_senses_alone(a: [Card], b: [Card], gear: Gear, miner: Miner, crew: Crew) {
  require fits_pack(a), fits_pack(b)
  require identical(
    sense(a, gear, miner, ear_error_of(miner, crew)),
    sense(b, gear, miner, ear_error_of(miner, crew)),
  )

  claim if guess(a, gear, miner, crew) returns guessed { guess(b, gear, miner, crew) == guessed }
}

// However the other three trade cards among themselves, a rival makes the same guesses.
pub proof fn guesses_alike_whoever_holds_the_rest(
  a: [Card],
  b: [Card],
  gear: Gear,
  miner: Miner,
  crew: Crew,
) {
  require fits_pack(a), fits_pack(b), chord_of(a) == chord_of(b)
  require chord_of(hand_of(a, miner)) == chord_of(hand_of(b, miner))
  claim if guess(a, gear, miner, crew) returns guessed { guess(b, gear, miner, crew) == guessed }
}
