// Turns a scene, and the tones that are played over it, into samples.
import ../cards { Chord, Pitch }
import ../gear { Gear }
import ./choir { Choir, voice_height }
import ./tones { Tone }
import ./waves { Band, Fader, Noise, Wave, limit }
import ./winding { Winding }

// What there is to hear. `lean` is a pitch that you're straining to pick out from the others.
pub data Scene { hum: Chord = Chord {}, gear: Gear = Gear {}, lean: Pitch? = none }

// Leaning toward one pitch leaves this much of the others.
const overheard = 0.12

// How much of a pitch your attention lets through.
pub fn Scene.share_of(self, pitch: Pitch) -> F64 {
  if @lean is none or @lean == pitch { 1.0 } else { overheard }
}

// Where the gear masks a pitch, it grinds there. Masking all of it would be as loud as this many
// voices.
const grind_in_voices = 3.0
const grind_width = 30.0

// The voices on one pitch, and what the gear and your attention do to them.
type Section {
  pitch: Pitch,
  choir: Choir,
  grind: Band,
  choir_fader: Fader = Fader {},
  grind_fader: Fader = Fader {},
}
  claim @choir.pitch == @pitch

fn Section.aim(edit self, scene: Scene, seconds: F64) {
  height = voice_height(@pitch) * scene.share_of(@pitch)
  @choir.set_voices(scene.hum.on(@pitch))
  @choir_fader.target = height * scene.gear.strength(@pitch, seconds)
  @grind_fader.target = height * grind_in_voices * scene.gear.masking(@pitch, seconds)
}

fn Section.next(edit self, seconds: F64, step: F64, edit noise: Noise) -> F64 {
  voices = @choir_fader.next(step) * @choir.next(seconds, step)
  voices + @grind_fader.next(step) * @grind.next(edit noise)
}

pub type Synth {
  step: F64,
  sections: List<Section>,
  winding: Winding,
  sine: Wave,
  noise: Noise,
  scene: Scene = Scene {},
  tones: List<Tone> = [],
  seconds: F64 = 0.0,
}
  // Each pitch has just one section.
  claim @sections.size == 5 and every i, section in @sections { Int(section.pitch) == i }

pub fn Synth.new(sample_rate: F64) -> Synth {
  step = 1.0 / sample_rate
  sections = Pitch.all.map(pitch => Section {
    pitch,
    choir: Choir(pitch),
    grind: Band(pitch.hertz, grind_width, step),
  })

  Synth { step, sections, winding: Winding(step), sine: Wave([1.0]), noise: Noise() }
}

pub fn Synth.set_scene(edit self, scene: Scene) {
  claim identical(@scene, scene)

  // The chimes and the singing are on the hum's own pitches, so they'd be taken for cards if they
  // rang on into a new hum.
  if @scene.hum == Chord {} and scene.hum != Chord {} {
    for edit tone in @tones { tone.damp(@seconds) }
  }

  @scene = scene
}

pub fn Synth.play(edit self, tones: [Tone]) {
  for tone in tones { @tones.push(Tone { ..tone, delay: @seconds + tone.delay }) }
}

// Writes the next samples, with left and right interleaved. The hum is the same in both ears, so
// nothing in it says who holds which card.
pub fn Synth.fill(edit self, edit block: [F32]) {
  // Each pitch's choir has exactly as many voices switched on as the hum has.
  claim every section in @sections { section.choir.sings(@scene.hum.on(section.pitch)) }
  claim @scene.hum == old @scene.hum

  for edit section in @sections { section.aim(@scene, @seconds) }
  @winding.set_din(@scene.gear.din)

  for frame in 0..block.size / 2 {
    middle = @next_of_scene()
    (left, right) = @next_of_tones()
    block[2 * frame] = F32(limit(middle + left))
    block[2 * frame + 1] = F32(limit(middle + right))
    @seconds += @step
  }

  now = @seconds
  @tones.retain(tone => tone.end() > now)
}

fn Synth.next_of_scene(edit self) -> F64 {
  var sum = @winding.next(@seconds, @step, edit @noise)
  for edit section in @sections { sum += section.next(@seconds, @step, edit @noise) }
  sum
}

fn Synth.next_of_tones(self) -> (F64, F64) {
  var left = 0.0, right = 0.0
  for tone in @tones {
    sample = tone.sample(@seconds, @sine)
    left += sample * min(1.0 - tone.pan, 1.0)
    right += sample * min(1.0 + tone.pan, 1.0)
  }

  (left, right)
}
