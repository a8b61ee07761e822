// The deal that's in front of you, and the timing of its hush and its singing. It's from either
// game.stet's ride or training.stet's practice, and neither of those knows of this file. Every wait
// here is a `sight.wait`, so that nothing happens while the tab is hidden.
import ./attention { Replay, scene_before_ride, scene_of }
import ./cards { Card }
import ./ear
import ./game
import ./kept
import ./miners { Miner }
import ./session { Session }
import ./sight
import ./speaker { Speaker, cue }
import ./stages { Step }
import ./training

const hush_time = 6s

// How many cards of this deal have been sung.
var sung_count: Size = 0

// When your latest hush began, by `sight.elapsed`.
var hushed_at = 0s

pub var replay = Replay.off

pub live session: Session = if training.practice is some(practice) {
  :practice(practice)
} else {
  :ride(game.ride)
}

pub live has_started = game.has_started or training.practice is not none
pub live stage = @session.stage()
pub live level = @session.level()
pub live round = @session.round()
pub live is_over = @stage == :over
pub live is_humming = @has_started and @stage.is_humming()
pub live is_replaying = @replay != :off
pub live has_hum = @is_humming or @is_replaying

pub live sung: List<Card> = match @stage {
  :open | :hushed => []
  :singing => @session.song()[..@sung_count].list()
  :settled | :over => @session.song()
}

pub live singer: Miner? = if @stage == :singing { @sung.last()?.holder } else { none }

pub live scene = if @has_started {
  scene_of(@session, ear.attention, replay: @replay)
} else {
  scene_before_ride(ear.attention)
}

fn advance(step: Step) {
  match @session {
    :ride(_) => game.advance(step)
    :practice(_) => training.advance(step)
  }
}

pub fn start_ride() {
  game.start()
  begin_afresh()
}

pub fn carry_on() {
  bookmark = kept.waiting_now() else return
  game.carry_on(bookmark)
  @hushed_at = sight.elapsed() - bookmark.hushed_for
  @sung_count = bookmark.sung_count
  ear.relax()
}

pub fn start_practice() {
  training.start()
  begin_afresh()
}

pub fn leave_practice() {
  training.leave()
  begin_afresh()
}

pub fn go_on() {
  if @stage != :settled { return }
  advance(:go_on)
  begin_afresh()
}

// Nothing that was sung or listened to carries over to the next deal or screen.
fn begin_afresh() {
  @sung_count = 0
  @replay = :off
  if @is_humming { ear.sweep() } else { ear.relax() }
}

pub fn hush() {
  if not @session.can_hush() { return }
  advance(:hush)
  @hushed_at = sight.elapsed()
}

fn hushed_for() -> Duration {
  if @stage == :hushed { sight.elapsed() - @hushed_at } else { 0s }
}

// How much of the hush is still to come, from 1 down to 0.
pub fn share_of_hush_left() -> F64 {
  max(1.0 - hushed_for().float_seconds() / hush_time.float_seconds(), 0.0)
}

pub fn end_singing() { advance(:settle) }

pub fn toggle_replay() {
  if @stage != :settled { return }
  @replay = if @is_replaying { :off } else { :masked }
  ear.relax()
}

pub fn toggle_gear() {
  @replay = match @replay {
    :off => :off
    :masked => :unmasked
    :unmasked => :masked
  }
}

task sound_the_scene {
  restart on @scene

  Speaker.set_scene(@scene)
}

task keep_ride {
  run while game.is_under_way

  // A page is hidden just before it's reloaded or closed, which is when a hush's time is noted.
  restart on game.ride, @sung_count, sight.is_visible, kept.is_taken

  if game.keep(hushed_for(), @sung_count) { return }
  game.step_aside()
  begin_afresh()
}

task end_hush {
  run while @stage == :hushed

  await sight.wait(hush_time - hushed_for())
  advance(:end_hush)
}

task sing_hands {
  run while @stage == :singing

  await sight.wait(900ms)
  for card in @session.song()[@sung_count..] {
    if card.holder != @singer { await sight.wait(500ms) }
    @sung_count += 1
    cue(:sung(card), @level)
    await sight.wait(380ms)
  }

  await sight.wait(500ms)
  end_singing()
}
