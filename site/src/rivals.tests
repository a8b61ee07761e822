import random
import ./cards { deal }
import ./levels { Level }

// Holds two Iron and a Coal, and hears Iron loudest.
fn hearing_iron(iron: F64) -> Senses {
  Senses { hand: Chord { voices: [1, 2, 0, 0, 0] }, heard: [2.0, iron, 1.3, 1.3, 1.3], spread: 0.2 }
}

fn answer(miner: Miner, iron_heard: F64, last: Bid?, seed: Int) -> Move {
  var rng = random.new(seed)
  decide(hearing_iron(iron_heard), last, temper_of(miner), edit rng)
}

test "the same hand believes a claim or challenges it, by what it hears" (miner: Miner, seed: Int) {
  four_iron = Bid { count: 4, pitch: :iron }
  expect answer(miner, 7.0, four_iron, seed) is :raise(Bid { pitch: :iron, .. })
  expect answer(miner, 2.0, four_iron, seed) == :challenge
}

test "nobody challenges a claim that their own hand makes true" (miner: Miner, seed: Int) {
  expect answer(miner, 0.0, Bid { count: 2, pitch: :iron }, seed) is :raise(_)
}

test "eight Gold can only be challenged" (miner: Miner, seed: Int) {
  expect answer(miner, 4.0, Bid { count: 8, pitch: :gold }, seed) == :challenge
}

fn count_bluffs(miner: Miner) -> Int {
  var bluffs = 0
  for seed in 0..300 {
    move = answer(miner, 5.0, Bid { count: 1, pitch: :gold }, seed)
    if move is :raise(bid) and hearing_iron(5.0).chance_of(bid) < 0.5 { bluffs += 1 }
  }

  bluffs
}

test "Jory bluffs most, and Bryn hardly ever" {
  expect count_bluffs(:jory) > 2 * count_bluffs(:mags)
  expect count_bluffs(:mags) > count_bluffs(:bryn)
  expect count_bluffs(:bryn) < 15
}

// Plays a whole ride, in which you hear as well as a member of `your_crew` would.
fn play_out(crew: Crew, your_crew: Crew, seed: Int) -> Ride {
  var rng = random.new(seed), ride = Ride(edit rng)
  while ride.stage != :over {
    miner = ride.round.turn
    expect ride.play(miner, next_move(ride, if miner == :you { your_crew } else { crew }, edit rng))
    ride.settle()
    ride.climb(edit rng)
  }

  ride
}

fn your_average_purse(crew: Crew, your_crew: Crew) -> F64 {
  var total = 0
  for seed in 0..200 { total += play_out(crew, your_crew, seed).purse(:you) }
  F64(total) / 200.0
}

test "listening well pays, and a sharper crew is harder to beat" {
  set_time_limit(120s)
  expect your_average_purse(:wakeful, :sharp) > your_average_purse(:wakeful, :weary) + 2.0
  expect your_average_purse(:weary, :wakeful) > your_average_purse(:sharp, :wakeful) + 2.0
}

fn average_misses(level: Level, miner: Miner, crew: Crew) -> F64 {
  var misses = 0, rng = random.new(1)
  for _ in 0..300 {
    (cards, gear) = (deal(level.hand_size, edit rng), Gear(level.din, edit rng))
    guessed = guess(cards, gear, miner, crew)
    for pitch in Pitch.all {
      expect guessed.on(pitch) >= hand_of(cards, miner).count(card => card.pitch == pitch)
      misses += (guessed.on(pitch) - cards.count(card => card.pitch == pitch)).abs()
    }
  }

  F64(misses) / 300.0
}

test "a sharp rival guesses better than a weary one, but still misses" {
  level = each(Level.sump, Level.old_workings, Level.under_wheel)
  miner = each(Miner.bryn, Miner.mags, Miner.jory)
  expect 0.5 < average_misses(level, miner, :sharp) < average_misses(level, miner, :weary)
}

test "a rival guesses the same, however the other three trade cards" (level: Level, seed: Int) {
  var rng = random.new(seed)
  (cards, gear) = (deal(level.hand_size, edit rng), Gear(level.din, edit rng))
  var holders = cards.map(card => card.holder).filter(holder => holder != :bryn)
  rng.shuffle(edit holders)
  var traded = copy cards
  for edit card in traded {
    if card.holder != :bryn {
      card.holder = holders.pop() else panic("each card has a holder")
    }
  }

  expect guess(traded, gear, :bryn, :wakeful) == guess(cards, gear, :bryn, :wakeful)
}
