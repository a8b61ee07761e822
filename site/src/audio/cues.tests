import ../cards { Chord }
import ./choir { voice_height }
import ./listening { Recording, height_at, peak, record }
import ./synth { Scene, Synth }

const rate = 32_000.0

fn recording_of(cue: Cue, seconds: F64) -> Recording {
  var synth = Synth(rate)
  _ = record(edit synth, rate, 0.1)
  synth.play(cue.tones(:first))
  record(edit synth, rate, seconds)
}

test "a card is sung on its own pitch, and on no other" {
  card = Card { holder: Miner.all[each(0..4)], pitch: Pitch.all[each(0..5)] }
  recording = recording_of(:sung(card), 0.36)
  heard = Pitch.all.filter(pitch => height_at(recording.left, rate, pitch.hertz) > 0.003)
  expect heard == [card.pitch]
}

test "a rival is heard from where they stand" {
  bryn = recording_of(:sung(Card { holder: :bryn, pitch: :iron }), 0.3)
  jory = recording_of(:sung(Card { holder: :jory, pitch: :iron }), 0.3)
  expect peak(bryn.left) > 3.0 * peak(bryn.right)
  expect peak(jory.right) > 3.0 * peak(jory.left)
}

test "a claim is knocked once for each card, two octaves up" {
  count = each(1, 3, 8)
  samples = recording_of(:knocks(:mags, Bid { count, pitch: :coal }), 1.5).left
  is_loud = samples.chunks(320).map(chunk => peak(chunk) > 0.02)
  var knocks_heard = 0
  for i in 0..is_loud.size {
    if is_loud[i] and (i == 0 or not is_loud[i - 1]) { knocks_heard += 1 }
  }

  expect knocks_heard == count
  expect height_at(samples[..1600], rate, 880.0) > 0.02
}

test "every cue is heard, doesn't clip, and dies away" {
  samples = recording_of(each(Cue.bell, Cue.penny, Cue.won, Cue.lost, Cue.daylight), 3.0).left
  expect 0.05 < peak(samples) < 0.6
  expect peak(samples[samples.size - 1000..]) == 0.0
}

const humming = Scene { hum: Chord { voices: [3, 0, 1, 2, 2] } }

// What a cue adds to a tenth of a second of the hum, if it was played `gap` seconds earlier, over
// the scene `before`.
fn added_to_hum(cue: Cue, before: Scene, gap: F64) -> List<F64> {
  recordings = [cue.tones(:first), []].map(tones => {
    var synth = Synth(rate)
    synth.set_scene(before)
    synth.play(tones)
    _ = record(edit synth, rate, gap)
    synth.set_scene(humming)
    record(edit synth, rate, 0.1).left
  })

  List.filled_by(recordings[0].size, i => recordings[0][i] - recordings[1][i])
}

fn most_voices_in(samples: [F64]) -> F64 {
  Pitch.all.map(pitch => height_at(samples, rate, pitch.hertz) / voice_height(pitch)).max()
    else panic("there are five pitches")
}

type Tenths = Int where 0 <= it <= 8

test "no cue from before a hum lends it a voice" (cue: Cue, gap: Tenths) {
  set_time_limit(120s)
  expect most_voices_in(added_to_hum(cue, Scene {}, F64(gap) / 10.0)) < 0.05
}

test "knocks and pennies are heard over the hum, and lend it no voice" (miner: Miner, bid: Bid) {
  set_time_limit(120s)
  for cue in [Cue.knocks(miner, bid), Cue.penny] {
    added = added_to_hum(cue, humming, 0.02)
    expect peak(added[added.size / 4..]) > 0.003 and most_voices_in(added) < 0.05
  }
}
