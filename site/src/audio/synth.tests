import random
import ../bids { Bid }
import ../cards { Voices, chord_of, deal }
import ../levels { Level }
import ./cues { Cue }
import ./listening { Recording, a_weighted_strength, height_at, peak, record }

fn settled_recording(scene: Scene, rate: F64 = 8000.0, seconds: F64 = 1.0) -> Recording {
  var synth = Synth(rate)
  synth.set_scene(scene)
  _ = record(edit synth, rate, 0.4)
  record(edit synth, rate, seconds)
}

fn voices_in(recording: Recording, pitch: Pitch) -> F64 {
  height_at(recording.left, recording.rate, pitch.hertz) / voice_height(pitch)
}

test "with the gear stopped, the count of every pitch can be read back from the samples" (
  level: Level,
  seed: Int,
) {
  var rng = random.new(seed)
  cards = deal(level.hand_size, edit rng)
  recording = settled_recording(Scene { hum: chord_of(cards) })
  expect recording.left == recording.right
  for pitch in Pitch.all {
    expect voices_in(recording, pitch).round() == F64(cards.count(card => card.pitch == pitch))
  }
}

// A deal seldom has seven or eight of a pitch, so this goes through them all, up and back down.
test "every count of every pitch can be read back, as voices join and leave" {
  pitch = Pitch.all[each(0..5)]
  var synth = Synth(8000.0)
  for count in [0, 1, 2, 3, 4, 5, 6, 7, 8, 5, 1, 0] {
    var hum = Chord { voices: [3; 5] }
    hum.voices[Int(pitch)] = count
    synth.set_scene(Scene { hum })
    _ = record(edit synth, 8000.0, 0.4)
    recording = record(edit synth, 8000.0, 0.5)
    expect Pitch.all.map(it => voices_in(recording, it).round()) == hum.voices.map(it => F64(it))
  }
}

test "the pitches and their strengths are the same at any sample rate" {
  scene = Scene { hum: Chord { voices: [8, 0, 1, 7, 4] } }
  recording = settled_recording(scene, rate: each(44_100.0, 48_000.0))
  expect Pitch.all.map(pitch => voices_in(recording, pitch).round()) == [8.0, 0.0, 1.0, 7.0, 4.0]
}

fn strength_of(count: Voices, pitch: Pitch, rate: F64) -> F64 {
  var hum = Chord {}
  hum.voices[Int(pitch)] = count
  a_weighted_strength(settled_recording(Scene { hum }, rate: rate))
}

test "with the gear stopped, equal counts are equally strong, and more voices are stronger" {
  set_time_limit(120s)
  rate = each(44_100.0, 48_000.0)
  var strongest_of_fewer = 0.0
  for count in 1..=8 {
    strengths = Pitch.all.map(pitch => strength_of(count, pitch, rate)).sorted()
    (weakest, strongest) = (strengths[0], strengths[4])
    expect strongest <= 1.1 * weakest and weakest > strongest_of_fewer
    strongest_of_fewer = strongest
  }
}

test "the gear can make five voices weaker than four, and grinds where there are none" {
  gear = Gear { din: 0.6, covers: [1.0, 0.0, 1.0, 0.0, 0.5] }
  scene = Scene { hum: Chord { voices: [5, 4, 0, 0, 0] }, gear }
  recording = settled_recording(scene, seconds: 3.0)
  expect 2.5 < voices_in(recording, :coal) < 3.6
  expect 5.0 < voices_in(recording, :iron) < 5.8
  expect peak(settled_recording(Scene { gear }).left) > 2.0 * voice_height(:copper)
}

test "leaning toward a pitch leaves it as it was, and softens the others" {
  recording = settled_recording(Scene { hum: Chord { voices: [3, 3, 3, 3, 3] }, lean: :copper })
  expect voices_in(recording, :copper).round() == 3.0
  expect 0.2 < voices_in(recording, :iron) < 0.5
}

test "an empty scene is silent" { expect peak(settled_recording(Scene {}).left) == 0.0 }

test "voices come and go without a click" {
  var synth = Synth(48_000.0), samples = List<F64>()
  for count in [0, 8, 0] {
    synth.set_scene(Scene { hum: Chord { voices: [count, 0, 0, 0, 0] } })
    samples.extend(record(edit synth, 48_000.0, 0.2).left)
  }

  for i in 1..samples.size { expect (samples[i] - samples[i - 1]).abs() < 0.025 }
}

test "the loudest hum that can be dealt doesn't clip, even where the gear masks none of it" {
  gear = Gear { din: 0.64, covers: [0.0, 0.0, 0.0, 1.0, 1.0] }
  scene = Scene { hum: Chord { voices: [8, 8, 4, 0, 0] }, gear }
  expect peak(settled_recording(scene, seconds: 20.0).left) < 1.0
}

test "no twenty cards clip, where the gear masks none of them and cues are played over them" {
  set_time_limit(120s)
  (first, second, third) = (each(0..5), each(0..5), each(0..5))
  if first >= second or third == first or third == second { return }
  var scene = Scene { gear: Gear { din: 0.64, covers: [1.0; 5] } }, synth = Synth(8000.0)
  for (i, count) in [(first, 8), (second, 8), (third, 4)] {
    scene.hum.voices[i] = count
    scene.gear.covers[i] = 0.0
  }

  synth.set_scene(scene)
  for _ in 0..20 {
    synth.play(Cue.knocks(:you, Bid { count: 6, pitch: :coal }).tones(:first))
    synth.play(Cue.penny.tones(:first))
    expect peak(record(edit synth, 8000.0, 1.0).left) < 1.0
  }
}

test "the loudest hum's peaks are eased without changing its counts" {
  gear = Gear { din: 0.64, covers: [0.0, 0.0, 0.0, 1.0, 1.0] }
  scene = Scene { hum: Chord { voices: [8, 8, 4, 0, 0] }, gear }
  recording = settled_recording(scene, seconds: 20.0)

  // On average, the gear leaves 1.4 of each of these voices, and the sway leaves 0.963 of that.
  expect Pitch.all.map(pitch => (voices_in(recording, pitch) / (1.4 * 0.963)).round())
    == [8.0, 8.0, 4.0, 0.0, 0.0]
}

// The cues and the gear are set against this loudness, so a change of balance has to keep it.
test "four voices on each pitch have an A-weighted strength of 0.12, to within a tenth" {
  recording = settled_recording(Scene { hum: Chord { voices: [4; 5] } }, rate: 48_000.0)
  expect (a_weighted_strength(recording) / 0.12 - 1.0).abs() < 0.1
}
