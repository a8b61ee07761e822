// The small parts that every sound here is built from.
import math { tau }

const table_size = 1024

// One cycle of a wave, with its first sample repeated at the end for the sake of interpolation.
pub type Wave { samples: List<F64> }

// `harmonics` are the strengths of the fundamental and its overtones.
pub fn Wave.new(harmonics: [F64]) -> Wave {
  var samples = List.filled(table_size + 1, 0.0)
  for i in 0..=table_size {
    angle = tau * F64(i) / F64(table_size)
    for below, strength in harmonics { samples[i] += strength * (F64(below + 1) * angle).sin() }
  }

  Wave { samples }
}

pub fn Wave.at(self, cycles: F64) -> F64 {
  position = (cycles - cycles.floor()) * F64(table_size)
  i = position.to_int_clamped(0, table_size - 1)
  @samples[i] + (@samples[i + 1] - @samples[i]) * (position - F64(i))
}

// A level that eases toward its target, since a sudden step would be heard as a click.
pub data Fader { level: F64 = 0.0, target: F64 = 0.0 }

const fade_seconds = 0.04

// `step` is the time between two samples, in seconds.
pub fn Fader.next(edit self, step: F64) -> F64 {
  @level += (@target - @level) * step / fade_seconds
  if @target == 0.0 and @level < 0.0001 { @level = 0.0 }
  @level
}

// Few deals ever reach this, and only for an instant.
const highest_plain_sample = 0.85

// Leaves a sample as it is, unless it's so high that it has to be eased to stay short of clipping.
pub fn limit(sample: F64) -> F64 {
  excess = sample.abs() - highest_plain_sample
  if excess <= 0.0 { return sample }
  room = 1.0 - highest_plain_sample
  eased = highest_plain_sample + room * excess / (room + excess)
  if sample < 0.0 { -eased } else { eased }
}

// White noise from -0.5 to 0.5. It's a 32-bit xorshift, because the usual generator's 64-bit
// arithmetic is slow in a browser, and this runs eight times for every sample.
pub type Noise { bits: u32 }

pub fn Noise.new() -> Noise { Noise { bits: 2_463_534_242 } }

pub fn Noise.next(edit self) -> F64 {
  @bits ^= @bits <<% 13
  @bits ^= @bits >> 17
  @bits ^= @bits <<% 5
  F64(@bits) / 4_294_967_296.0 - 0.5
}

// Noise in a band around one frequency, which has the power of a sine wave of height 1.
pub type Band { turn_x: F64, turn_y: F64, drive: F64, x: F64 = 0.0, y: F64 = 0.0 }

pub fn Band.new(hertz: F64, width: F64, step: F64) -> Band {
  kept = (-tau * width / 2.0 * step).exp()
  angle = tau * hertz * step
  drive = (12.0 * (1.0 - kept * kept)).sqrt()
  Band { turn_x: kept * angle.cos(), turn_y: kept * angle.sin(), drive }
}

// A point circles the origin at the band's frequency. It spirals inward, and is kicked at random.
pub fn Band.next(edit self, edit noise: Noise) -> F64 {
  x = @x * @turn_x - @y * @turn_y + @drive * noise.next()
  @y = @x * @turn_y + @y * @turn_x
  @x = x
  x
}
