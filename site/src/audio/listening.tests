// Helpers that record the synthesizer, and measure the recording without using any of its code.
import math { tau }
import ./synth { Synth }

pub data Recording { rate: F64, left: List<F64> = [], right: List<F64> = [] }

// Records in blocks of 128 frames, as a browser asks for them.
pub fn record(edit synth: Synth, rate: F64, seconds: F64) -> Recording {
  var recording = Recording { rate }, block = List.filled(256, F32(0.0))
  while F64(recording.left.size) < seconds * rate {
    synth.fill(edit block)
    for frame in block.chunks(2) {
      recording.left.push(F64(frame[0]))
      recording.right.push(F64(frame[1]))
    }
  }

  recording
}

// The height of the sine wave at this frequency, by a Fourier sum under a Hann window.
pub fn height_at(samples: [F64], rate: F64, hertz: F64) -> F64 {
  var x = 0.0, y = 0.0
  for i, sample in samples {
    windowed = sample * (1.0 - (tau * F64(i) / F64(samples.size)).cos())
    angle = tau * (hertz * F64(i) / rate).floor_mod(1.0)
    x += windowed * angle.cos()
    y += windowed * angle.sin()
  }

  2.0 * x.hypot(y) / F64(samples.size)
}

pub fn peak(samples: [F64]) -> F64 { samples.map(sample => sample.abs()).max() else 0.0 }

// Leaves what's below this frequency, falling by 6 dB an octave above it.
fn low_pass(samples: [F64], rate: F64, hertz: F64) -> List<F64> {
  warped = (tau / 2.0 * hertz / rate).tan()
  var passed = List<F64>(), state = 0.0
  for sample in samples {
    change = (sample - state) * warped / (1.0 + warped)
    passed.push(state + change)
    state += 2.0 * change
  }

  passed
}

// Puts a whole recording through a sound level meter's A filter, and returns the height of a
// 1000 Hz sine wave that would be as strong. Its rate has to be 32,000 or more.
pub fn a_weighted_strength(recording: Recording) -> F64 {
  var samples = copy recording.left
  for hertz in [12_194.0, 12_194.0] { samples = low_pass(samples, recording.rate, hertz) }
  for hertz in [20.6, 20.6, 107.7, 737.9] {
    for i, low in low_pass(samples, recording.rate, hertz) { samples[i] -= low }
  }

  1.259 * (2.0 * samples.sum(sample => sample * sample) / F64(samples.size)).sqrt()
}

test "the A filter agrees with the standard's table" {
  (hertz, decibels) = each((200.0, -10.9), (500.0, -3.2), (1000.0, 0.0), (2000.0, 1.2))
  left = List.filled_by(48_000, i => (tau * hertz * F64(i) / 48_000.0).sin())
  strength = a_weighted_strength(Recording { rate: 48_000.0, left })
  expect (20.0 * strength.log10() - decibels).abs() < 0.1
}
