import ./listening { Recording, height_at, peak, record }
import ./synth { Synth }

const rate = 32_000.0

fn recording_of(cue: Cue, seconds: F64) -> Recording {
  var synth = Synth(rate)
  _ = record(edit synth, rate, 0.1)
  synth.play(cue.tones(:first))
  record(edit synth, rate, seconds)
}

test "a card is sung on its own pitch, and on no other" {
  card = Card { holder: Miner.all[each(0..4)], pitch: Pitch.all[each(0..5)] }
  recording = recording_of(:sung(card), 0.36)
  heard = Pitch.all.filter(pitch => height_at(recording.left, rate, pitch.hertz) > 0.003)
  expect heard == [card.pitch]
}

test "a rival is heard from where they stand" {
  bryn = recording_of(:sung(Card { holder: :bryn, pitch: :iron }), 0.3)
  jory = recording_of(:sung(Card { holder: :jory, pitch: :iron }), 0.3)
  expect peak(bryn.left) > 3.0 * peak(bryn.right)
  expect peak(jory.right) > 3.0 * peak(jory.left)
}

test "a claim is knocked once for each card, two octaves up" {
  count = each(1, 3, 8)
  samples = recording_of(:knocks(:mags, Bid { count, pitch: :coal }), 1.5).left
  is_loud = samples.chunks(320).map(chunk => peak(chunk) > 0.02)
  var knocks_heard = 0
  for i in 0..is_loud.size {
    if is_loud[i] and (i == 0 or not is_loud[i - 1]) { knocks_heard += 1 }
  }

  expect knocks_heard == count
  expect height_at(samples[..1600], rate, 880.0) > 0.02
}

test "every cue is heard, doesn't clip, and dies away" {
  samples = recording_of(each(Cue.bell, Cue.penny, Cue.won, Cue.lost, Cue.daylight), 3.0).left
  expect 0.05 < peak(samples) < 0.6
  expect peak(samples[samples.size - 1000..]) == 0.0
}
