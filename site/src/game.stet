// The ride that's under way, and the timing of the rivals' turns. Their wait is a `sight.wait`, so
// that nobody moves while the tab is hidden.
import ./bids { Bid }
import ./bookmark { Bookmark }
import ./dice { new_rng }
import ./ear
import ./help
import ./kept
import ./miners { Miner }
import ./record
import ./ride { Ride }
import ./rivals { Crew }
import ./round { Move }
import ./settings
import ./sight
import ./speaker { cue }
import ./stages { Step }

// Until you start, the cage waits at the pit bottom, and `ride` isn't shown or heard. A ride
// that's kept only comes here when you carry it on.
pub var has_started = false
pub var ride = new_ride()

// The crew that was chosen when this ride started. Another tab may have changed the setting since.
var crew = settings.crew

// Whether this tab lost its last ride to another.
pub var was_taken = false

// The rung that you last pressed. A rival's claim may have passed it since.
var pressed: Bid? = none

pub live is_under_way = @has_started and @ride.stage != :over
pub live last_bid = @ride.round.last_bid()
pub live choice: Bid? = if @pressed is some(bid) and is_open(bid) { bid } else { none }
pub live is_your_turn = @has_started and @ride.is_humming() and @ride.round.turn == :you

// The claim that you're thinking of making, or else the one that stands.
pub live to_compare: Bid? = if @choice is not none { @choice } else { @last_bid }

fn new_ride() -> Ride {
  var rng = new_rng()
  Ride(edit rng)
}

pub fn start() { take_up(new_ride(), settings.crew) }

pub fn carry_on(bookmark: Bookmark) { take_up(bookmark.ride, bookmark.crew) }

fn take_up(take next: Ride, rivals_crew: Crew) {
  @ride = next
  @crew = rivals_crew
  @has_started = true
  @was_taken = false
  @pressed = none
  kept.take_up()
}

// Keeps the ride as it stands. Returns false if another tab has carried it on or given it up.
pub fn keep(hushed_for: Duration, sung_count: Size) -> Bool {
  kept.keep(Bookmark { ride: @ride, crew: @crew, hushed_for, sung_count })
}

// Goes back to the first screen, so that the ride isn't played or recorded twice.
pub fn step_aside() {
  @ride = new_ride()
  @has_started = false
  @was_taken = true
  @pressed = none
}

pub fn is_open(bid: Bid) -> Bool { @has_started and @ride.is_humming() and bid.beats(@last_bid) }

// Picks a claim, or puts it back.
pub fn press(bid: Bid) {
  @pressed = if @choice == bid { none } else { bid }
}

pub fn raise() {
  if @choice is some(bid) { play(:you, :raise(bid)) }
}

pub fn challenge() { play(:you, :challenge) }

fn play(miner: Miner, move: Move) {
  if not @ride.play(miner, move) { return }
  if miner == :you or move == :challenge { ear.relax() }
  match move {
    :raise(bid) => cue(:knocks(miner, bid), @ride.level)
    :challenge => cue(:bell, @ride.level)
  }
}

pub fn advance(step: Step) {
  match step {
    :hush => if @ride.hush() { cue(:penny, @ride.level) }
    :end_hush => @ride.resume()
    :settle => settle()
    :go_on => ride_on()
  }
}

fn settle() {
  if @ride.stage != :singing { return }
  @ride.settle()
  showdown = @ride.round.showdown else return
  if showdown.winner() == :you { cue(:won, @ride.level) }
  if showdown.loser() == :you { cue(:lost, @ride.level) }
  cue(:penny, @ride.level)
}

fn ride_on() {
  if @ride.stage != :settled { return }
  var rng = new_rng()
  @ride.climb(edit rng)
  @pressed = none
  if @ride.is_humming() { return }
  if not kept.keep(none) { return step_aside() }
  cue(:daylight, @ride.level)
  record.add(@ride)
}

task let_rival_speak {
  run while @ride.stage == :open
    and @ride.round.turn != :you
    and not ear.is_busy
    and not help.is_open
  restart on @ride.round.turn

  await sight.wait(1600ms + Duration.from_ms(Random.below(900)))
  var rng = new_rng()
  play(@ride.round.turn, rivals.next_move(@ride, @crew, edit rng))
}
