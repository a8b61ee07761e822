// The ride that's under way, and the timing of what happens in it. Every wait here is a
// `sight.wait`, so that nothing happens while the tab is hidden.
import random
import ./attention { scene_before_ride, scene_of }
import ./audio/cues { Cue }
import ./bids { Bid }
import ./cards { Card }
import ./ear
import ./miners { Miner }
import ./record
import ./ride { Ride }
import ./rivals
import ./round { Move }
import ./settings
import ./sight
import ./speaker { Speaker }

const hush_time = 6s

// Until you start, the cage waits at the pit bottom, and `ride` isn't shown or heard.
pub var has_started = false
pub var ride = new_ride()

// The crew that was chosen when this ride started. Another tab may have changed the setting since.
var crew = settings.crew

// The rivals wait while you read the rules.
pub var is_paused = false

// The rung that you last pressed. A rival's claim may have passed it since.
var pressed: Bid? = none

// How many cards of this round's showdown have been sung.
var sung_count = 0

// When your latest hush began, by `sight.elapsed`.
var hushed_at = 0s

pub live sung: List<Card> = match @ride.stage {
  :open | :hushed => []
  :singing => @ride.round.song()[..@sung_count].list()
  :settled | :over => @ride.round.song()
}

pub live singer: Miner? = if @ride.stage == :singing { @sung.last()?.holder } else { none }
pub live last_bid = @ride.round.last_bid()
pub live choice: Bid? = if @pressed is some(bid) and is_open(bid) { bid } else { none }

pub live scene = if @has_started {
  scene_of(@ride, ear.attention)
} else {
  scene_before_ride(ear.attention)
}

pub live is_over = @ride.stage == :over
pub live is_humming = @has_started and @ride.is_humming()
pub live is_your_turn = @is_humming and @ride.round.turn == :you

// The claim that you're thinking of making, or else the one that stands.
pub live to_compare: Bid? = if @choice is not none { @choice } else { @last_bid }

fn new_rng() -> random.Rng { random.new(Random.bytes(8).load_le64(0)) }

fn new_ride() -> Ride {
  var rng = new_rng()
  Ride(edit rng)
}

pub fn start() {
  @ride = new_ride()
  @crew = settings.crew
  @has_started = true
  @pressed = none
  ear.sweep()
}

pub fn pause(should_pause: Bool) { @is_paused = should_pause }

pub fn is_open(bid: Bid) -> Bool { @ride.is_humming() and bid.beats(@last_bid) }

// Picks a claim, or puts it back. Before the ride, it sounds the claim instead.
pub fn press(bid: Bid) {
  @pressed = if @has_started and @choice == bid { none } else { bid }
  if not @has_started { ear.imagine(bid) }
}

pub fn compare() {
  if @to_compare is some(bid) { ear.compare(bid) }
}

pub fn raise() {
  if @choice is some(bid) { play(:you, :raise(bid)) }
}

pub fn challenge() { play(:you, :challenge) }

pub fn hush() {
  if not @ride.hush() { return }
  @hushed_at = sight.elapsed()
  cue(:penny)
}

// How much of the hush is still to come, from 1 down to 0.
pub fn share_of_hush_left() -> F64 {
  max(1.0 - (sight.elapsed() - @hushed_at).float_seconds() / hush_time.float_seconds(), 0.0)
}

fn play(miner: Miner, move: Move) {
  if not @ride.play(miner, move) { return }
  @sung_count = 0
  if miner == :you or move == :challenge { ear.relax() }
  match move {
    :raise(bid) => cue(:knocks(miner, bid))
    :challenge => cue(:bell)
  }
}

pub fn settle() {
  if @ride.stage != :singing { return }
  @ride.settle()
  showdown = @ride.round.showdown else return
  if showdown.winner() == :you { cue(:won) }
  if showdown.loser() == :you { cue(:lost) }
  cue(:penny)
}

pub fn ride_on() {
  if @ride.stage != :settled { return }
  var rng = new_rng()
  @ride.climb(edit rng)
  @pressed = none
  if @ride.is_humming() { return ear.sweep() }
  cue(:daylight)
  record.add(@ride)
}

fn cue(sound: Cue) { Speaker.play(sound.tones(@ride.round.seating)) }

task sound_the_scene {
  restart on @scene

  Speaker.set_scene(@scene)
}

task end_hush {
  run while @ride.stage == :hushed

  await sight.wait(hush_time)
  @ride.resume()
}

task let_rival_speak {
  run while @ride.stage == :open and @ride.round.turn != :you and not ear.is_busy and not @is_paused
  restart on @ride.round.turn

  await sight.wait(1600ms + Duration.from_ms(Random.below(900)))
  var rng = new_rng()
  play(@ride.round.turn, rivals.next_move(@ride, @crew, edit rng))
}

task sing_showdown {
  run while @ride.stage == :singing

  await sight.wait(900ms)
  for card in @ride.round.song() {
    if card.holder != @singer { await sight.wait(500ms) }
    @sung_count += 1
    cue(:sung(card))
    await sight.wait(380ms)
  }

  await sight.wait(500ms)
  settle()
}
