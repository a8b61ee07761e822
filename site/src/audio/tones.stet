// Short sounds, each of which is a sine wave that rises, holds and dies away.
import ./waves { Wave }

// Times are in seconds. `pan` runs from -1 on the left to 1 on the right, and `vibrato` is in
// cycles.
pub data Tone {
  hertz: F64,
  height: F64,
  delay: F64 = 0.0,
  attack: F64 = 0.004,
  hold: F64 = 0.0,
  release: F64,
  pan: F64 = 0.0,
  vibrato: F64 = 0.0,
  damped_at: F64? = none,
}

const vibrato_hertz = 5.5

// A tone that's damped dies away this fast. Any faster would be heard as a click.
const damping_seconds = 0.01

pub fn Tone.end(self) -> F64 { @delay + @attack + @hold + @release }

pub fn Tone.damp(edit self, seconds: F64) {
  if @damped_at is none { @damped_at = seconds }
}

// The sample that's due this long after the tone was cued.
pub fn Tone.sample(self, seconds: F64, sine: Wave) -> F64 {
  age = seconds - @delay
  if age <= 0.0 or seconds >= @end() { return 0.0 }
  rising = min(age / @attack, 1.0)
  falling = min((@end() - seconds) / @release, 1.0)
  damped_for = if @damped_at is some(at) { seconds - at } else { 0.0 }
  undamped = max(1.0 - damped_for / damping_seconds, 0.0)
  wave = sine.at(age * @hertz + @vibrato * sine.at(age * vibrato_hertz))
  @height * rising * falling * falling * falling * undamped * wave
}
