// Helpers that record the synthesizer, and measure the recording without using any of its code.
import math { tau }
import ./synth { Synth }

pub data Recording { rate: F64, left: List<F64> = [], right: List<F64> = [] }

// Records in blocks of 128 frames, as a browser asks for them.
pub fn record(edit synth: Synth, rate: F64, seconds: F64) -> Recording {
  var recording = Recording { rate }, block = List.filled(256, F32(0.0))
  while F64(recording.left.size) < seconds * rate {
    synth.fill(edit block)
    for frame in block.chunks(2) {
      recording.left.push(F64(frame[0]))
      recording.right.push(F64(frame[1]))
    }
  }

  recording
}

// The height of the sine wave at this frequency, by a Fourier sum under a Hann window.
pub fn height_at(samples: [F64], rate: F64, hertz: F64) -> F64 {
  var x = 0.0, y = 0.0
  for i, sample in samples {
    windowed = sample * (1.0 - (tau * F64(i) / F64(samples.size)).cos())
    angle = tau * (hertz * F64(i) / rate).floor_mod(1.0)
    x += windowed * angle.cos()
    y += windowed * angle.sin()
  }

  2.0 * x.hypot(y) / F64(samples.size)
}

pub fn peak(samples: [F64]) -> F64 { samples.map(sample => sample.abs()).max() else 0.0 }
