// There are three Iron, in three different hands.
fn three_iron() -> Round {
  cards = [
    Card { holder: :you, pitch: :iron },
    Card { holder: :bryn, pitch: :iron },
    Card { holder: :mags, pitch: :gold },
    Card { holder: :jory, pitch: :iron },
  ]

  Round(cards.list(), :first, :you)
}

fn winner_when_bryn_challenges(bid: Bid) -> Miner? {
  var round = three_iron()
  _ = round.play(:you, :raise(bid))
  _ = round.play(:bryn, :challenge)
  round.showdown?.winner()
}

test winner_when_bryn_challenges {
  Bid { count: 2, pitch: :iron } => Miner.you
  Bid { count: 3, pitch: :iron } => Miner.you
  Bid { count: 4, pitch: :iron } => Miner.bryn
  Bid { count: 1, pitch: :coal } => Miner.bryn
}

test "a move is refused out of turn, if it doesn't rise, or after the showdown" {
  var round = three_iron()
  two_iron = Move.raise(Bid { count: 2, pitch: :iron })
  expect not round.play(:you, :challenge)
  expect not round.play(:bryn, two_iron)
  expect round.play(:you, two_iron)
  expect not round.play(:you, :challenge)
  expect not round.play(:bryn, two_iron)
  expect round.play(:bryn, :challenge)
  expect not round.play(:bryn, :raise(Bid { count: 3, pitch: :iron }))
}

test "the showdown is sung from the challenger round to the claimant" {
  var round = three_iron()
  _ = round.play(:you, :raise(Bid { count: 1, pitch: :coal }))
  _ = round.play(:bryn, :challenge)
  expect round.song().map(card => card.holder) == [:bryn, :mags, :jory, :you]
}
