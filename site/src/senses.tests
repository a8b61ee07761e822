import ./bids { Count }
import ./cards { Card, deal }
import ./levels { Level }

fn deal_at(level: Level, seed: Int) -> (Round, Gear) {
  var rng = random.new(seed)
  (Round(deal(level.hand_size, edit rng), :first, :you), Gear(level.din, edit rng))
}

test "a rival can't tell who holds the cards that aren't theirs" (level: Level, seed: Int) {
  (round, gear) = deal_at(level, seed)
  passed_on = round.cards.map(card => Card {
    pitch: card.pitch,
    holder: match card.holder {
      :you => :bryn
      :bryn => :jory
      :jory => :you
      :mags => :mags
    },
  })

  expect sense(Round(passed_on, :first, :you), gear, :mags, 0.1) == sense(round, gear, :mags, 0.1)
}

test "a rival is sure of their own hand, and less sure the higher a claim is" (
  level: Level,
  seed: Int,
  pitch: Pitch,
) {
  (round, gear) = deal_at(level, seed)
  senses = sense(round, gear, :bryn, 0.3)
  var chance_of_fewer = 1.0
  for count in 1..=8 {
    chance = senses.chance_of(Bid { count, pitch })
    expect 0.0 <= chance <= chance_of_fewer
    expect (chance == 1.0) == (count <= senses.hand.on(pitch))
    chance_of_fewer = chance
  }
}

test "even the sharpest rival hears the wrong count quite often, but is close on average" {
  var wrong = 0, drift = 0.0
  for seed in 0..1000 {
    (round, gear) = deal_at(:red_vein, seed)
    error = sense(round, gear, :mags, 0.05).heard[2] - F64(chord_of(round.cards).on(:copper))
    if error.abs() > 0.5 { wrong += 1 }
    drift += error / 1000.0
  }

  // With about three voices, the error is about 0.75, so it rounds wrongly just over half the time.
  expect 470 < wrong < 580
  expect drift.abs() < 0.08
}

test "claims that a rival rates at about some chance come true about that often" {
  var judged = List<(F64, Bool)>()
  for seed in 0..1500 {
    (round, gear) = deal_at(Level.all[seed % 9], seed)
    senses = sense(round, gear, :jory, 0.2)
    for count in 1..=8 {
      is_true = chord_of(round.cards).on(:gold) >= count
      judged.push((senses.chance_of(Bid { count, pitch: :gold }), is_true))
    }
  }

  for rating in [0.1, 0.3, 0.5, 0.7, 0.9] {
    near = judged.filter(((chance, _)) => (chance - rating).abs() < 0.05)
    expect (F64(near.count(((_, is_true)) => is_true)) / F64(near.size) - rating).abs() < 0.08
  }
}
