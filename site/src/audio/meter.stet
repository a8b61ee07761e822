// Measures how strong each pitch is in a stream of samples, for the picture of the sound. It's
// given nothing but samples, so it can't tell a voice from the gear's grinding, or undo its
// masking.
import math { tau }
import ../cards { Pitch }
import ./choir { voice_height }
import ./waves { Wave }

// How far from its pitch a resonator still hears, in hertz.
const reach = 4.0

// Mixing a pitch down to 0 Hz, and then smoothing it three times, leaves just what was near it.
type Resonator { pitch: Pitch, xs: [F64; 3] = [0.0; 3], ys: [F64; 3] = [0.0; 3] }

fn smooth(edit stages: [F64; 3], input: F64, share: F64) {
  stages[0] += (input - stages[0]) * share
  stages[1] += (stages[0] - stages[1]) * share
  stages[2] += (stages[1] - stages[2]) * share
}

pub type Meter { step: F64, sine: Wave, resonators: List<Resonator>, seconds: F64 = 0.0 }

pub fn Meter.new(sample_rate: F64) -> Meter {
  resonators = Pitch.all.map(pitch => Resonator { pitch })
  Meter { step: 1.0 / sample_rate, sine: Wave([1.0]), resonators }
}

// `block` has left and right interleaved.
pub fn Meter.hear(edit self, block: [F32]) {
  share = tau * reach * @step
  for frame in 0..block.size / 2 {
    sum = F64(block[2 * frame]) + F64(block[2 * frame + 1])
    for edit resonator in @resonators {
      cycles = @seconds * resonator.pitch.hertz
      smooth(edit resonator.xs, sum * @sine.at(cycles), share)
      smooth(edit resonator.ys, sum * @sine.at(cycles + 0.25), share)
    }

    @seconds += @step
  }
}

// How many unmasked voices each pitch sounds like, from low to high.
pub fn Meter.strengths(self) -> List<F64> {
  @resonators.map(it => it.xs[2].hypot(it.ys[2]) / voice_height(it.pitch))
}
