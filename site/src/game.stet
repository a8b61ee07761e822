// The ride that's under way, and the timing of what happens in it.
import random
import ./bids { Bid }
import ./miners { Miner }
import ./ride { Ride }
import ./rivals
import ./round { Move }

var rng = random.new(Random.bytes(8).load_le64(0))
pub var ride = first_ride()

// The rung that you last pressed. A rival's claim may have passed it since.
var pressed: Bid? = none

pub live last_bid = @ride.round.last_bid()
pub live choice: Bid? = if @pressed is some(bid) and is_open(bid) { bid } else { none }
pub live is_your_turn = @ride.is_humming() and @ride.round.turn == :you

fn first_ride() -> Ride {
  var dealer = random.new(Random.bytes(8).load_le64(0))
  Ride(edit dealer)
}

pub fn is_open(bid: Bid) -> Bool { @ride.is_humming() and bid.beats(@last_bid) }

pub fn choose(bid: Bid?) { @pressed = bid }

pub fn raise() {
  if @choice is some(bid) { play(:you, :raise(bid)) }
}

pub fn challenge() { play(:you, :challenge) }

fn play(miner: Miner, move: Move) {
  if not @ride.play(miner, move) { return }
  @ride.settle()
}

pub fn ride_on() {
  @ride.climb(edit @rng)
  @pressed = none
}

task let_rival_speak {
  run while @ride.stage == :bidding and @ride.round.turn != :you
  restart on @ride.round.turn

  await sleep(1600ms + Duration.from_ms(Random.below(900)))
  play(@ride.round.turn, rivals.next_move(@ride, :wakeful, edit @rng))
}
