import random

test "a deal gives everyone a full hand, from a pack with eight of each pitch" (
  hand_size: HandSize,
  seed: Int,
) {
  var rng = random.new(seed)
  cards = deal(hand_size, edit rng)
  for miner in Miner.all { expect hand_of(cards, miner).size == hand_size }
  for pitch in Pitch.all { expect chord_of(cards).on(pitch) <= 8 }
}

test "every miner is dealt every pitch about as often" {
  var rng = random.new(1), dealt = List<Card>()
  for _ in 0..1000 { dealt.extend(deal(5, edit rng)) }
  for miner in Miner.all {
    for pitch in Pitch.all {
      expect 900 < dealt.count(card => card == Card { holder: miner, pitch }) < 1100
    }
  }
}

test "a chord has a voice for each card, whoever holds it" {
  cards = [
    Card { holder: :you, pitch: :iron },
    Card { holder: :mags, pitch: :gold },
    Card { holder: :jory, pitch: :iron },
  ]

  expect chord_of(cards).voices == [0, 2, 0, 0, 1]
  expect chord_of([]).voices == [0, 0, 0, 0, 0]
}
