// The voices that hum one pitch, with an oscillator for each card.
import ../cards { Pitch, Voices, copies_in_pack }
import ./waves { Fader, Wave }

// A closed mouth leaves a strong fundamental and little else.
const hum_harmonics = [1.0, 0.36, 0.16, 0.07, 0.04, 0.02]

// The singers stay within this many cycles of each other. That's close enough for their
// fundamentals to add up, so that twice the cards are twice as strong, while their overtones
// shimmer as a choir's do.
const sway_cycles = 0.05
const vibrato_cycles = 0.035

// By A-weighting, a voice on any pitch is as strong as a 1000 Hz sine wave of this height.
const voice_strength = 0.014
const voice_heights = Pitch.all.map(pitch => voice_strength / a_weighted_hum(pitch))

// The height of one voice's fundamental. The ear favors the higher pitches, so they're softer.
pub fn voice_height(pitch: Pitch) -> F64 { voice_heights[Int(pitch)] }

// How strong a voice is with its overtones, if its fundamental has a height of 1.
fn a_weighted_hum(pitch: Pitch) -> F64 {
  var power = 0.0
  for below, height in hum_harmonics {
    power += (height * a_weight(F64(below + 1) * pitch.hertz)).powi(2)
  }

  power.sqrt()
}

// The A curve of IEC 61672, as an amplitude that's 1 at 1000 Hz.
fn a_weight(hertz: F64) -> F64 {
  lows = hertz.hypot(20.6).powi(2) * hertz.hypot(107.7) * hertz.hypot(737.9)
  1.259 * hertz.powi(4) / lows * (12_194.0 / hertz.hypot(12_194.0)).powi(2)
}

pub type Choir { pub readonly pitch: Pitch, hum: Wave, sine: Wave, voices: [Fader; copies_in_pack] }

pub fn Choir.new(pitch: Pitch) -> Choir {
  Choir { pitch, hum: Wave(hum_harmonics), sine: Wave([1.0]), voices: [Fader {}; copies_in_pack] }
}

// Just `count` of the voices are singing, each at full strength, and the rest are told to be
// silent.
pub spec fn Choir.sings(self, count: Int) -> Bool {
  0 <= count <= @voices.size and every i, voice in @voices {
    voice.target == if i < count { 1.0 } else { 0.0 }
  }
}

pub fn Choir.set_voices(edit self, count: Voices) {
  claim @sings(count) and @pitch == old @pitch

  for i in 0..copies_in_pack {
    @voices[i].target = if i < count { 1.0 } else { 0.0 }
  }
}

// The next sample, in which each voice has a height of 1.
pub fn Choir.next(edit self, seconds: F64, step: F64) -> F64 {
  claim every count: Voices {
    if old @sings(count) { @sings(count) }
  }

  claim @pitch == old @pitch

  // Each pitch has a vibrato of its own, which helps the ear to pick it out of the chord.
  section = F64(Int(@pitch))
  cycles = seconds * @pitch.hertz + vibrato_cycles * @sine.at(seconds * (4.3 + 0.4 * section))

  var sum = 0.0
  for i in 0..copies_in_pack {
    level = @voices[i].next(step)
    if level == 0.0 { continue }
    sway = sway_cycles * @sine.at(seconds * (0.7 + 0.37 * F64(i) + 0.11 * section))
    sum += level * @hum.at(cycles + sway)
  }

  sum
}
