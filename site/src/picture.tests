import random { Rng }
import ./attention { Attention, scene_of }
import ./bids { Bid }
import ./cards { Chord, Pitch }
import ./gear { Gear }
import ./levels { Level }
import ./miners { Miner }
import ./practice { Practice }
import ./ride { Ride }
import ./rivals { Crew, ear_error_of }
import ./senses { sense }

// Returns the flames once they have less than a millionth of the way left to go.
fn settle(edit picture: Picture, scene: Scene) -> List<F64> {
  for _ in 1..30 { _ = picture.next_frame(scene) }
  picture.next_frame(scene)
}

// A settled flame's height in each of a run of frames, and their average.
data Flicker { heights: List<F64>, average: F64 }

fn watch(edit picture: Picture, scene: Scene, frame_count: Int) -> List<Flicker> {
  _ = settle(edit picture, scene)
  frames = List.filled_by(frame_count, _ => picture.next_frame(scene))
  List.filled_by(5, i => {
    heights = frames.map(frame => frame[i])
    Flicker { heights, average: heights.sum() / F64(frame_count) }
  })
}

// The standard deviation of its height.
fn Flicker.swing(self) -> F64 {
  (@heights.sum(height => (height - @average).powi(2)) / F64(@heights.size)).sqrt()
}

// The average of two seconds of frames, which is about the best that a patient eye could do.
fn long_look(ride: Ride, attention: Attention) -> List<F64> {
  var picture = Picture()
  watch(edit picture, scene_of(:ride(ride), attention), 40).map(flame => flame.average)
}

// Each round's claim is true, so the losses go round the cage, and you can still afford a hush.
fn ride_up_to(level: Level, edit rng: Rng) -> Ride {
  var ride = Ride(edit rng)
  while ride.level != level {
    expect ride.play(ride.round.turn, :raise(Bid {
      count: 1,
      pitch: ride.round.all_cards()[0].pitch,
    }))

    expect ride.play(ride.round.turn, :challenge)
    ride.settle()
    ride.climb(edit rng)
  }

  ride
}

// What the best ear of any rival, in any crew, would make of the voices that are humming.
fn sharpest_hearing(ride: Ride) -> List<F64> {
  ears = Crew.all.flat_map(crew => Miner.all[1..].map(miner => (miner, ear_error_of(miner, crew))))
  (miner, ear_error) = ears.min_by(ear => ear.1) else panic("there are rivals")
  humming = ride.round.all_cards().filter(card => ride.stage != :hushed or card.holder != :you)
  sense(humming, ride.gear, miner, ear_error).heard
}

fn total_error(estimates: [F64], ride: Ride) -> F64 {
  Pitch.all.sum(pitch => (max(estimates[Int(pitch)], 0.0) - F64(ride.hum().on(pitch))).abs())
}

type Way = whole | leaning | hushed

test "the picture is as uncertain as the sharpest rival's ear, within a fifth either way" {
  set_time_limit(180s)
  level = each(Level.sump, Level.old_workings, Level.under_wheel)
  way = each(Way.whole, Way.leaning, Way.hushed)
  var picture_error = 0.0, ear_error = 0.0, rng = random.new(3)
  for _ in 0..50 {
    var ride = ride_up_to(level, edit rng)
    if way == :hushed { expect ride.hush() }
    seen = if way == :leaning {
      Pitch.all.map(pitch => long_look(ride, :leaning(pitch))[Int(pitch)])
    } else {
      long_look(ride, :open)
    }

    picture_error += total_error(seen, ride)
    ear_error += total_error(sharpest_hearing(ride), ride)
  }

  expect 0.8 * ear_error < picture_error < 1.2 * ear_error
}

// If a flame's mistake stayed put while its pitch faded, you could subtract it and see past it.
test "leaning shows nothing new, but only shrinks the other flames, mistakes and all" {
  set_time_limit(180s)
  level = each(Level.sump, Level.under_wheel)
  is_hushed = each(false, true)
  var change = 0.0, rng = random.new(4)
  for i in 0..20 {
    var ride = ride_up_to(level, edit rng)
    if is_hushed { expect ride.hush() }
    leaned = Pitch.all[i % 5]
    (whole, leaning) = (long_look(ride, :open), long_look(ride, :leaning(leaned)))
    for at, pitch in Pitch.all {
      change += (leaning[at] - whole[at] * if pitch == leaned { 1.0 } else { 0.12 }).abs() / 100.0
    }
  }

  // Both looks catch the same moments of the flicker, so only rounding is left.
  expect change < 1e-9
}

fn misread(estimates: [F64], ride: Ride) -> Int {
  Pitch.all.count(pitch => max(estimates[Int(pitch)], 0.0).round() != F64(ride.hum().on(pitch)))
}

test "the flames' first flicker can't be subtracted to count better than the sharpest rival" {
  set_time_limit(180s)
  var by_picture = 0, by_ear = 0, rng = random.new(3)
  for _ in 0..300 {
    ride = Ride(edit rng)
    var picture = Picture()
    (first, settled) = (picture.next_frame(scene_of(:ride(ride), :open)), long_look(ride, :open))
    by_picture += misread(List.filled_by(5, i => settled[i] - first[i]), ride)
    by_ear += misread(sharpest_hearing(ride), ride)
  }

  expect F64(by_picture) > 0.8 * F64(by_ear)
}

data Look { attention: Attention, is_hushed: Bool }

fn scene_for(level: Level, seed: Int, look: Look) -> Scene {
  var rng = random.new(seed), ride = ride_up_to(level, edit rng)
  if look.is_hushed { expect ride.hush() }
  scene_of(:ride(ride), look.attention)
}

// The gear is all but stopped here, so the flames keep their mistakes and lose their flicker.
fn steady_scene(level: Level, seed: Int, look: Look) -> Scene {
  var scene = scene_for(level, seed, look)
  scene.gear.din /= 1000.0
  scene
}

// Every frame is then a blend of two settled pictures, so it tells you nothing that they don't.
// With no `first` look, the picture has just been switched on.
test "after any change, all the flames go straight to their new heights, in step" (
  level: Level,
  seed: Int,
  first: Look?,
  second: Look,
) {
  set_time_limit(180s)
  var picture = Picture(), from = List.filled(5, 0.0)
  if first is some(look) { from = settle(edit picture, steady_scene(level, seed, look)) }

  scene = steady_scene(level, seed, second)
  var ahead = Picture()
  to = settle(edit ahead, scene)
  furthest =
    [0, 1, 2, 3, 4].max_by(i => (to[i] - from[i]).abs()) else panic("there are five flames")
  way = to[furthest] - from[furthest]

  // A trace of the flicker is left, and after twelve frames so is a 460th of the way.
  slack = List.filled_by(5, i => 0.01 + 0.005 * max(from[i], to[i]))
  for frame in 1..=12 {
    flames = picture.next_frame(scene)
    gone = flames[furthest] - from[furthest]
    progress = if way == 0.0 { 1.0 } else { (gone / way).clamp(0.0, 1.0) }
    for i, flame in flames {
      expect (flame - (from[i] + progress * (to[i] - from[i]))).abs() < slack[i]
      if frame == 12 { expect (flame - to[i]).abs() < slack[i] }
    }
  }
}

// A pitch of which you hold `held` cards, out of `count`. Its settled flame is `before` tall, and
// `during` tall in a hush. The sharpest rival's ear makes it `heard`, and then `heard_hushed`.
data Sinking { held: F64, count: F64, before: F64, during: F64, heard: F64, heard_hushed: F64 }

fn sinkings_on(level: Level) -> List<Sinking> {
  var sinkings = List<Sinking>(), rng = random.new(5)
  for _ in 0..300 {
    var ride = ride_up_to(level, edit rng)
    (whole, before, heard) = (ride.hum(), long_look(ride, :open), sharpest_hearing(ride))
    expect ride.hush()
    (during, heard_hushed) = (long_look(ride, :open), sharpest_hearing(ride))
    for i, pitch in Pitch.all {
      sinkings.push(Sinking {
        held: F64(ride.round.your_hand().count(card => card.pitch == pitch)),
        count: F64(whole.on(pitch)),
        before: before[i],
        during: during[i],
        heard: heard[i],
        heard_hushed: heard_hushed[i],
      })
    }
  }

  sinkings
}

// An estimate is rounded, and kept between the cards that you hold and all that the pack has.
fn misread_by(sinkings: [Sinking], estimate: fn(Sinking) -> F64) -> F64 {
  F64(sinkings.count(it => estimate(it).round().clamp(it.held, 8.0) != it.count))
}

fn count_by_sinking(it: Sinking) -> F64 {
  if it.during < it.before { it.held * it.before / (it.before - it.during) } else { 8.0 }
}

test "a hush helps, but how far a flame sinks doesn't let you see through the gear" {
  set_time_limit(300s)
  level = each(Level.sump, Level.old_workings, Level.under_wheel)
  held = sinkings_on(level).filter(it => it.held >= 1.0)
  expect held.count(it => (it.during + it.held).round() != it.count)
    < held.count(it => it.before.round() != it.count)

  expect misread_by(held, count_by_sinking) >= 0.8 * misread_by(held, it => it.heard)
}

// Takes a card to be one rung tall, or as tall as the sinking makes it, or `trust` of the way from
// one to the other. It counts both flames by that, and gives the hushed one `weight` of the say.
fn count_by_both(it: Sinking, trust: F64, weight: F64) -> F64 {
  sunk = if it.held == 0.0 { 1.0 } else { (it.before - it.during) / it.held }
  card = max(1.0 + trust * (sunk - 1.0), 0.1)
  weight * (it.held + it.during / card) + (1.0 - weight) * it.before / card
}

// This covers the pitches that you don't hold too, where two looks could be averaged.
test "however you weigh the flames before and during a hush, a good ear in it does about as well" {
  set_time_limit(300s)
  level = each(Level.sump, Level.old_workings, Level.under_wheel)
  sinkings = sinkings_on(level)
  for is_held in [true, false] {
    pitches = sinkings.filter(it => (it.held >= 1.0) == is_held)
    by_ear = misread_by(pitches, it => it.held + it.heard_hushed)
    for trust in [0.0, 0.25, 0.5, 0.75, 1.0] {
      for weight in [0.0, 0.25, 0.5, 0.75, 1.0, 1.5, 2.0] {
        expect misread_by(pitches, it => count_by_both(it, trust, weight)) >= 0.8 * by_ear
      }
    }
  }
}

// Any flame that came out differently would be a second opinion, to average with the first.
test "in a round, the same voices always make the same flame, whatever you've done in between" (
  level: Level,
  seed: Int,
  between: List<Look>,
) {
  set_time_limit(180s)
  var picture = Picture(), heights = Map<(Pitch, Int), F64>()
  (whole, hushed) =
    (Look { attention: :open, is_hushed: false }, Look { attention: :open, is_hushed: true })
  for look in [whole, hushed] + between + [whole, hushed] {
    scene = steady_scene(level, seed, look)
    flames = settle(edit picture, scene)
    if look.attention != :open { continue }
    for i, pitch in Pitch.all {
      first = heights.get_or_insert((pitch, scene.hum.on(pitch)), flames[i])
      expect (flames[i] - first).abs() < 0.001 + 0.001 * first
    }
  }
}

test "with the gear stopped, every flame rounds to its true count in every frame" (hum: Chord) {
  var picture = Picture(), rng = random.new(1)
  _ = picture.next_frame(Scene { hum, gear: Gear(0.64, edit rng) })
  for _ in 0..10 { _ = picture.next_frame(Scene { hum }) }
  for _ in 0..10 {
    expect picture.next_frame(Scene { hum }).map(it => it.round()) == hum.voices.map(it => F64(it))
  }
}

// A flame that was watched for 15 seconds in a practice. You hold `held` of its pitch's `count`
// cards, and it rose and fell by about `swing` around its average `height`. The sharp crew's Mags
// guessed `by_ear`.
data Watched { held: F64, count: F64, height: F64, swing: F64, by_ear: F64 }

fn flames_in_deals(level: Level, deals: Int, edit rng: Rng) -> List<Watched> {
  var flames = List<Watched>()
  for _ in 0..deals {
    var practice = Practice(level, :sharp, edit rng)
    scene = scene_of(:practice(practice), :open)
    var picture = Picture()
    seen = watch(edit picture, scene, 300)
    score = practice.answer() else panic("a new deal can be answered")
    for i, pitch in Pitch.all {
      flames.push(Watched {
        held: F64(practice.guesses.on(pitch)),
        count: F64(scene.hum.on(pitch)),
        height: seen[i].average,
        swing: seen[i].swing(),
        by_ear: F64(score.guess_of(:mags).on(pitch)),
      })
    }
  }

  flames
}

fn weighed(clues: [F64], weights: [F64]) -> F64 {
  List.filled_by(clues.size, i => clues[i] * weights[i]).sum()
}

// Weighs the clues to suit the `studied` flames, by least squares, and then counts the `fresh`
// ones.
fn misses_by(studied: [Watched], fresh: [Watched], clues_of: fn(Watched) -> List<F64>) -> F64 {
  rows = studied.map(it => (clues_of(it), it.count))
  var weights = List.filled(rows[0].0.size, 0.0)
  for _ in 0..200 {
    for i in 0..weights.size {
      pull = rows.sum(((clues, count)) => clues[i] * (count - weighed(clues, weights)))
      weights[i] += pull / rows.sum(((clues, _)) => clues[i] * clues[i])
    }
  }

  fresh.sum(it => (weighed(clues_of(it), weights).round().clamp(it.held, 8.0) - it.count).abs())
}

test "how far a flame rises and falls doesn't help you to count it" {
  set_time_limit(300s)
  level = each(Level.sump, Level.old_workings, Level.under_wheel)
  var rng = random.new(6)
  (studied, fresh) = (flames_in_deals(level, 150, edit rng), flames_in_deals(level, 150, edit rng))
  by_height = misses_by(studied, fresh, it => [1.0, it.held, it.height])
  by_swing = misses_by(studied, fresh, it => [1.0, it.held, it.height, it.swing])
  expect by_swing >= 0.9 * by_height
}

test "after a long watch you miss as much as the sharpest rival does, within a fifth either way" {
  set_time_limit(300s)
  level = each(Level.sump, Level.old_workings, Level.under_wheel)
  var rng = random.new(7)

  // With only 1,000 deals, chance alone moves the ratio by several hundredths.
  (studied, fresh) = (flames_in_deals(level, 500, edit rng), flames_in_deals(level, 4000, edit rng))
  by_picture = misses_by(studied, fresh, it => [1.0, it.held, it.height, it.swing])
  by_ear = fresh.sum(it => (it.by_ear - it.count).abs())
  expect 0.8 * by_ear < by_picture < 1.2 * by_ear
}

// So it can't tell you anything about the cards or the masking, however you measure it.
test "for its height, a flame moves just the same in any deal, wherever you lean and in a hush" (
  level: Level,
  seeds: [Int; 2],
  looks: List<Look>,
) {
  set_time_limit(180s)
  var pictures = [Picture(), Picture()]
  for look in looks {
    ours = watch(edit pictures[0], scene_for(level, seeds[0], look), 20)
    theirs = watch(edit pictures[1], scene_for(level, seeds[1], look), 20)
    for i, one in ours {
      other = theirs[i]

      // A flame that's out has no motion.
      if min(one.average, other.average) <= 0.01 { continue }
      for frame, height in one.heights {
        expect (height / one.average - other.heights[frame] / other.average).abs() < 0.001
      }
    }
  }
}
