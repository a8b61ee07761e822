import random

// You hold Iron and Copper, Bryn two Silver, Mags Iron and Gold, and Jory two Gold.
fn first_deal() -> Practice {
  hands: List<(Miner, Pitch)> = [
    (:you, :iron), (:mags, :iron), (:you, :copper), (:bryn, :silver),
    (:bryn, :silver), (:mags, :gold), (:jory, :gold), (:jory, :gold),
  ]

  var rng = random.new(1)
  Practice {
    level: :sump,
    crew: :wakeful,
    cards: hands.map(((holder, pitch)) => Card { holder, pitch }),
    gear: Gear(Level.sump.din, edit rng),
    guesses: Chord { voices: [0, 1, 1, 0, 0] },
  }
}

test "a guess can be anything from the number that you hold up to eight" {
  var practice = first_deal()
  expect not practice.guess(:iron, 0) and practice.guess(:iron, 8)
  expect practice.guess(:coal, 3) and practice.guesses.voices == [3, 8, 1, 0, 0]
  expect practice.guess(:coal, 0) and practice.guesses.voices == [0, 8, 1, 0, 0]
}

test "a hush takes out just your cards, and an answer ends it" {
  var practice = first_deal()
  expect practice.hum().voices == [0, 2, 1, 2, 3]
  expect practice.hush() and practice.hum().voices == [0, 1, 0, 2, 3]
  expect practice.answer() is not none
  practice.resume()
  expect practice.stage == :singing and not practice.hush()
}

test "an answer is final, needn't add up, and is scored once" {
  var practice = first_deal()
  for i, count in [1, 2, 1, 0, 5] { expect practice.guess(Pitch.all[i], count) }
  score = practice.answer() else panic("the deal was open")
  expect score.counts.voices == [0, 2, 1, 2, 3] and score.misses(:you) == 5
  expect practice.answer() is none and not practice.guess(:gold, 3)
  expect practice.song().map(card => card.holder)
    == [:bryn, :bryn, :mags, :mags, :jory, :jory, :you, :you]

  for _ in 0..2 { practice.settle() }
  expect practice.scores == [score] and practice.answer() is none
}

test "the rivals guess the same, whatever you guess and whether or not you hush" (
  level: Level,
  crew: Crew,
  seed: Int,
  yours: Chord,
  hushes: Bool,
) {
  var rng = random.new(seed), plain = Practice(level, crew, edit rng), other = copy plain
  for pitch in Pitch.all { _ = other.guess(pitch, yours.on(pitch)) }
  if hushes { expect other.hush() }
  (some(a), some(b)) = (plain.answer(), other.answer()) else panic("both deals were open")
  expect a.guesses[1..] == b.guesses[1..]
}

test "a practice is five deals on its level, each with new cards and a new masking" {
  var rng = random.new(2), practice = Practice(:red_vein, :sharp, edit rng)
  var hums = Set<Chord>(), seeds = Set<u64>()
  for number in 1..=5 {
    expect practice.deal_number() == number and practice.hum().voices.sum() == 16
    expect practice.guesses == chord_of(practice.your_hand())
    hums.add(practice.hum())
    seeds.add(practice.gear.seed)
    expect practice.guess(:gold, 8) and practice.answer() is not none
    practice.settle()
    expect practice.deal_number() == number
    practice.go_on(edit rng)
  }

  expect practice.stage == :over and hums.size == 5 and seeds.size == 5
}

// Nothing was dealt, so each miner's guess of Coal is their misses.
fn score_of(misses: [Voices; 4]) -> Score {
  var guesses = [Chord {}; 4]
  for i, count in misses { guesses[i].voices[0] = count }
  Score { counts: Chord {}, guesses }
}

test "the fewest misses wins, and equal totals share a place" {
  misses: List<[Voices; 4]> = [[5, 8, 1, 2], [2, 8, 1, 3], [0, 1, 3, 3], [3, 1, 3, 3], [4, 1, 3, 3]]
  scores = misses.map(score_of)
  practice = Practice { ..first_deal(), stage: :over, scores }
  expect Miner.all.map(miner => practice.misses(miner)) == [14, 19, 11, 14]
  expect Miner.all.map(miner => practice.place(miner)) == [2, 4, 1, 2]
  expect practice.standings() == [:mags, :you, :jory, :bryn]
}
