// How the winding gear masks the hum. The sound, the picture and the rivals' ears all go through
// the same Gear, and it knows nothing of the cards.
import math { tau }
import random { Rng }
import ./cards { Pitch }

// Most of the masking stays the same for a whole level, so listening for longer can't average it
// away. This much of it comes and goes as the wheel turns.
const drifting_share = 0.15

// `covers` says how heavily the gear lies on each pitch, from 0 to 1. The default Gear has stopped.
pub data Gear { din: F64 = 0.0, covers: [F64; 5] = [0.0; 5], seed: u64 = 0 }

pub fn Gear.new(din: F64, edit rng: Rng) -> Gear {
  var gear = Gear { din, seed: rng.next() }
  for edit cover in gear.covers { cover = rng.float() }
  gear
}

// The share of a pitch's strength that's masked at this moment, from 0 up to `din`.
pub fn Gear.masking(self, pitch: Pitch, seconds: F64) -> F64 {
  period = 3.1 + 0.7 * F64(Int(pitch))
  drift = 0.5 + 0.5 * (tau * (seconds / period).floor_mod(1.0)).sin()
  @din * ((1.0 - drifting_share) * @covers[Int(pitch)] + drifting_share * drift)
}

// How strong one voice on this pitch comes through. An average masking leaves it at 1 on every
// level, so that what your ear learns at the bottom of the shaft still holds at the top.
pub fn Gear.strength(self, pitch: Pitch, seconds: F64) -> F64 {
  (1.0 - @masking(pitch, seconds)) / (1.0 - @din / 2.0)
}

// About how far `strength` strays from 1, as a standard deviation.
pub fn spread(din: F64) -> F64 { 0.25 * din / (1.0 - din / 2.0) }
