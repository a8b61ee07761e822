import ./bids { Count }
import ./cards { deal }
import ./levels { Level }
import ./rivals { Crew, ear_error_of }

fn deal_at(level: Level, seed: Int) -> (List<Card>, Gear) {
  var rng = random.new(seed)
  (deal(level.hand_size, edit rng), Gear(level.din, edit rng))
}

test "a rival can't tell who holds the cards that aren't theirs" (level: Level, seed: Int) {
  (cards, gear) = deal_at(level, seed)
  passed_on = cards.map(card => Card {
    pitch: card.pitch,
    holder: match card.holder {
      :you => :bryn
      :bryn => :jory
      :jory => :you
      :mags => :mags
    },
  })

  expect sense(passed_on, gear, :mags, 0.1) == sense(cards, gear, :mags, 0.1)
}

test "a rival is sure of their own hand, and less sure the higher a claim is" (
  level: Level,
  seed: Int,
  pitch: Pitch,
) {
  (cards, gear) = deal_at(level, seed)
  senses = sense(cards, gear, :bryn, 0.3)
  var chance_of_fewer = 1.0
  for count in 1..=8 {
    chance = senses.chance_of(Bid { count, pitch })
    expect 0.0 <= chance <= chance_of_fewer
    expect (chance == 1.0) == (count <= senses.hand.on(pitch))
    chance_of_fewer = chance
  }
}

fn error_on_copper(cards: [Card], gear: Gear, miner: Miner, crew: Crew) -> F64 {
  heard = sense(cards, gear, miner, ear_error_of(miner, crew)).heard[Int(Pitch.copper)]
  heard - F64(cards.count(card => card.pitch == :copper))
}

// How a rival errs on each of a thousand deals. The gear is stopped, so it's all their own doing.
fn own_errors(miner: Miner, crew: Crew) -> List<F64> {
  List.filled_by(1000, seed => {
    (cards, gear) = deal_at(:red_vein, seed)
    error_on_copper(cards, Gear { seed: gear.seed }, miner, crew)
  })
}

test "each rival makes mistakes of their own" {
  (one, other) = each((Miner.bryn, Miner.mags), (Miner.mags, Miner.jory), (Miner.jory, Miner.bryn))
  (errors, other_errors) = (own_errors(one, :wakeful), own_errors(other, :wakeful))
  var same_way = 0
  for i, error in errors {
    if error * other_errors[i] > 0.0 { same_way += 1 }
  }

  expect 440 < same_way < 560
}

test "Mags is out by the least, and Bryn by the most" {
  crew = each(Crew.weary, Crew.wakeful, Crew.sharp)
  totals = [Miner.mags, :jory, :bryn].map(miner => own_errors(miner, crew).sum(it => it.abs()))
  expect totals[0] < totals[1] < totals[2]
}

test "the gear fools a rival as it fools you, so that five cards can seem fewer than four" {
  cards = List.filled_by(9, i => Card {
    holder: Miner.all[i % 4],
    pitch: if i < 5 { :coal } else { :iron },
  })

  var coal = 0.0, iron = 0.0
  for seed in 0..200 {
    gear = Gear { din: 0.6, covers: [1.0, 0.0, 1.0, 0.0, 0.5], seed: u64(seed) }
    heard = sense(cards, gear, :mags, ear_error_of(:mags, :sharp)).heard
    coal += heard[0] / 200.0
    iron += heard[1] / 200.0
  }

  // The synthesizer's tests measure the same scene. On average, it leaves 0.64 and 1.36 of a voice.
  expect (coal - 3.18).abs() < 0.15 and (iron - 5.46).abs() < 0.15
}

test "even the sharpest rival hears the wrong count quite often, but is close on average" {
  var wrong = 0, drift = 0.0
  for seed in 0..1000 {
    (cards, gear) = deal_at(:red_vein, seed)
    error = error_on_copper(cards, gear, :mags, :sharp)
    if error.abs() > 0.5 { wrong += 1 }
    drift += error / 1000.0
  }

  // With about three voices, the error is about 0.75, so it rounds wrongly just over half the time.
  expect 470 < wrong < 580
  expect drift.abs() < 0.08
}

test "claims that a rival rates at about some chance come true about that often" {
  var judged = List<(F64, Bool)>()
  for seed in 0..1500 {
    (cards, gear) = deal_at(Level.all[seed % 9], seed)
    senses = sense(cards, gear, :jory, 0.2)
    for count in 1..=8 {
      is_true = chord_of(cards).on(:gold) >= count
      judged.push((senses.chance_of(Bid { count, pitch: :gold }), is_true))
    }
  }

  for rating in [0.1, 0.3, 0.5, 0.7, 0.9] {
    near = judged.filter(((chance, _)) => (chance - rating).abs() < 0.05)
    expect (F64(near.count(((_, is_true)) => is_true)) / F64(near.size) - rating).abs() < 0.08
  }
}

test "no count is likelier than the likeliest, going by the rival's odds on each claim" (
  level: Level,
  seed: Int,
  pitch: Pitch,
) {
  (cards, gear) = deal_at(level, seed)
  senses = sense(cards, gear, :jory, 0.3)
  at_least = [1.0] + List.filled_by(8, i => senses.chance_of(Bid { count: i + 1, pitch })) + [0.0]
  exactly = List.filled_by(9, count => at_least[count] - at_least[count + 1])
  expect exactly.all(chance => chance <= exactly[senses.likeliest(pitch)] + 1e-12)
}
