import random
import ./bids { Bid }

const eight_gold = Move.raise(Bid { count: 8, pitch: :gold })

// Whoever's turn it is makes a wild claim, and the next miner calls it.
fn overreach(edit ride: Ride) {
  expect ride.play(ride.round.turn, eight_gold)
  expect ride.play(ride.round.turn, :challenge)
  ride.settle()
}

fn purses(ride: Ride) -> List<Size> { Miner.all.map(miner => ride.purse(miner)) }

test "a hush costs a penny, takes only your cards out of the hum, and feeds the pot" {
  var rng = random.new(1), ride = Ride(edit rng)
  expect ride.hum().voices.sum() == 8
  expect ride.hush()
  expect not ride.hush()
  expect ride.hum().voices.sum() == 6
  ride.resume()
  expect ride.hum().voices.sum() == 8

  overreach(edit ride)
  expect purses(ride) == [16, 24, 20, 20]
  expect not ride.hush()
}

test "a showdown is only paid once" {
  var rng = random.new(1), ride = Ride(edit rng)
  overreach(edit ride)
  ride.settle()
  expect purses(ride) == [17, 23, 20, 20] and ride.outcomes.size == 1
}

test "the loser opens each round, pays no more than they have, and surfaces after nine" {
  var rng = random.new(1), ride = Ride(edit rng)
  for level in Level.all {
    expect ride.level == level and ride.round.turn == :you
    expect ride.round.all_cards().size == 4 * level.hand_size
    expect ride.can_hush() == (level.meters >= 400)
    overreach(edit ride)
    ride.climb(edit rng)
  }

  expect ride.stage == :over
  expect ride.outcomes.map(outcome => outcome.paid) == [3, 3, 3, 4, 4, 3, 0, 0, 0]
  expect purses(ride) == [0, 27, 27, 26]
  expect ride.standings() == [:bryn, :mags, :jory, :you]
  expect Miner.all.map(miner => ride.place(miner)) == [4, 1, 1, 3]
}
