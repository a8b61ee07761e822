// The scripts in test/ load the page's dice with seeds that are worked out here. If one of these
// tests fails because the deal or the rivals have changed, copy its new answer to its script.
import random
import ./bids { Bid }
import ./cards { Pitch }
import ./levels { Level }
import ./ride { Ride }
import ./rivals { next_move }

// How the first round stands when it comes back to you, if you open with 1 Coal and it does.
fn round_of_raises(seed: u64) -> Ride? {
  var rng = random.new(seed), ride = Ride(edit rng)
  expect ride.play(:you, :raise(Bid { count: 1, pitch: :coal }))
  for _ in 0..3 {
    rng = random.new(seed)
    expect ride.play(ride.round.turn, next_move(ride, :wakeful, edit rng))
    if not ride.is_humming() { return none }
  }

  ride
}

// Whether each claim is true, and whether each pitch has an odd number of cards.
fn secrets_of(ride: Ride) -> List<Bool> {
  hum = ride.hum()
  ride.round.calls.map(call => hum.on(call.bid.pitch) >= call.bid.count)
    + Pitch.all.map(pitch => hum.on(pitch) % 2 == 1)
}

// Finds deals in which you hold the same cards and hear the same claims. Between them, each secret
// is both true and false.
fn lookalike_seeds() -> List<u64> {
  var groups = Map<Text, (List<u64>, Set<(Int, Bool)>)>()
  for seed in u64(0)..20_000 {
    ride = round_of_raises(seed) else continue
    yours = ride.round.your_hand().map(card => card.pitch.label)
    said = ride.round.calls.map(call => call.bid.label())
    edit group = groups.get_or_insert("{yours.join(" ")}: {said.join(" ")}", ([], Set()))
    (secrets, known) = (secrets_of(ride), group.1.size)
    for i, secret in secrets { group.1.add((i, secret)) }
    if group.1.size > known { group.0.push(seed) }
    if group.1.size == 2 * secrets.size { return group.0 }
  }

  panic("no deals look alike")
}

test "test/hidden-cards.mjs has deals that look alike" {
  expect lookalike_seeds() == [114, 1409, 2109, 2142, 5162, 7095, 13_837]
}

test "test/helpers/hum.mjs knows the masking, and hears from no voices up to eight" {
  var rng = random.new(2713), ride = Ride(edit rng)
  expect ride.hum().voices == [5, 0, 1, 0, 2]
  for level in Level.all {
    expect ride.gear.covers.map(it => it.to_fixed(3))
      == ["0.605", "0.209", "0.042", "0.716", "0.525"]
    if level == :under_wheel { expect ride.hum().voices == [8, 3, 2, 2, 5] }
    expect ride.play(:you, :raise(Bid { count: 8, pitch: :gold }))
    expect ride.play(ride.round.turn, :challenge)
    ride.settle()
    rng = random.new(2713)
    ride.climb(edit rng)
  }
}
