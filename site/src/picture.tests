import random { Rng }
import ./attention { Attention, scene_of }
import ./bids { Bid }
import ./cards { Pitch }
import ./levels { Level }
import ./miners { Miner }
import ./ride { Ride }
import ./rivals { Crew, ear_error_of }
import ./round { Round }
import ./senses { sense }

// The average of two seconds of frames, which is about the best that a patient eye could do.
fn long_look(ride: Ride, attention: Attention) -> List<F64> {
  scene = scene_of(ride, attention)
  var picture = Picture(), average = List.filled(5, 0.0)
  for _ in 0..12 { _ = picture.next_frame(scene) }
  for _ in 0..40 {
    for i, strength in picture.next_frame(scene) { average[i] += strength / 40.0 }
  }

  average
}

// Each round's claim is true, so the losses go round the cage, and you can still afford a hush.
fn ride_up_to(level: Level, edit rng: Rng) -> Ride {
  var ride = Ride(edit rng)
  while ride.level != level {
    expect ride.play(ride.round.turn, :raise(Bid {
      count: 1,
      pitch: ride.round.all_cards()[0].pitch,
    }))

    expect ride.play(ride.round.turn, :challenge)
    ride.settle()
    ride.climb(edit rng)
  }

  ride
}

// What the best ear of any rival, in any crew, would make of the voices that are humming.
fn sharpest_hearing(ride: Ride) -> List<F64> {
  ears = Crew.all.flat_map(crew => Miner.all[1..].map(miner => (miner, ear_error_of(miner, crew))))
  (miner, ear_error) = ears.min_by(ear => ear.1) else panic("there are rivals")
  humming = ride.round.all_cards().filter(card => ride.stage != :hushed or card.holder != :you)
  sense(Round(humming, :first, :you), ride.gear, miner, ear_error).heard
}

fn total_error(estimates: [F64], ride: Ride) -> F64 {
  Pitch.all.sum(pitch => (max(estimates[Int(pitch)], 0.0) - F64(ride.hum().on(pitch))).abs())
}

type Way = whole | leaning | hushed

test "the picture is as uncertain as the sharpest rival's ear, within a fifth either way" {
  set_time_limit(180s)
  level = each(Level.sump, Level.old_workings, Level.under_wheel)
  way = each(Way.whole, Way.leaning, Way.hushed)
  var picture_error = 0.0, ear_error = 0.0, rng = random.new(3)
  for _ in 0..50 {
    var ride = ride_up_to(level, edit rng)
    if way == :hushed { expect ride.hush() }
    seen = if way == :leaning {
      Pitch.all.map(pitch => long_look(ride, :leaning(pitch))[Int(pitch)])
    } else {
      long_look(ride, :open)
    }

    picture_error += total_error(seen, ride)
    ear_error += total_error(sharpest_hearing(ride), ride)
  }

  expect 0.8 * ear_error < picture_error < 1.2 * ear_error
}

// If a flame's mistake stayed put while its pitch faded, you could subtract it and see past it.
test "leaning shows nothing new, but only shrinks the other flames, mistakes and all" {
  set_time_limit(180s)
  level = each(Level.sump, Level.under_wheel)
  is_hushed = each(false, true)
  var change = 0.0, rng = random.new(4)
  for i in 0..20 {
    var ride = ride_up_to(level, edit rng)
    if is_hushed { expect ride.hush() }
    leaned = Pitch.all[i % 5]
    (whole, leaning) = (long_look(ride, :open), long_look(ride, :leaning(leaned)))
    for at, pitch in Pitch.all {
      change += (leaning[at] - whole[at] * if pitch == leaned { 1.0 } else { 0.12 }).abs() / 100.0
    }
  }

  // The grinding on one pitch spills into the next, which leaves a few hundredths of a voice.
  expect change < 0.07
}

fn misread(estimates: [F64], ride: Ride) -> Int {
  Pitch.all.count(pitch => max(estimates[Int(pitch)], 0.0).round() != F64(ride.hum().on(pitch)))
}

test "the flames' first flicker can't be subtracted to count better than the sharpest rival" {
  set_time_limit(180s)
  var by_picture = 0, by_ear = 0, rng = random.new(3)
  for _ in 0..300 {
    ride = Ride(edit rng)
    var picture = Picture()
    (first, settled) = (picture.next_frame(scene_of(ride, :open)), long_look(ride, :open))
    by_picture += misread(List.filled_by(5, i => settled[i] - first[i]), ride)
    by_ear += misread(sharpest_hearing(ride), ride)
  }

  expect F64(by_picture) > 0.8 * F64(by_ear)
}
