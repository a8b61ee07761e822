// The optional picture of the sound. It plays the scene on a synthesizer of its own, so it works
// with no speakers, and it measures the samples. The counts only choose which mistakes it makes.
import random
import ./audio/meter { Meter }
import ./audio/synth { Scene, Synth }
import ./cards { Pitch }
import ./miners { Miner }
import ./senses { misjudge }

// This is high enough for every overtone of the hum, and cheap enough for the page's own thread.
const sample_rate = 8000.0

pub const frame_time = 50ms
const samples_in_frame = 400

// A meter is steadier than any ear, so under the gear it's given the mistakes of a good one.
const eye_error = 0.1

// It takes this many frames for a new scene to fade in, and for the meter to catch up.
const frames_to_settle = 10

// In each frame, the flames go this much of the way to their latest reading.
const easing = 0.4

pub type Picture {
  synth: Synth,
  meter: Meter,
  scene: Scene = Scene {},
  heights: [F64; 5] = [0.0; 5],
}

pub fn Picture.new() -> Picture {
  Picture { synth: Synth(sample_rate), meter: Meter(sample_rate) }
}

// Listens for `frame_time`, and returns how many voices each pitch seems to have.
pub fn Picture.next_frame(edit self, scene: Scene) -> List<F64> {
  // A new scene is only read once it has settled. Until then, a flame's mistake could be seen apart
  // from its voices, and subtracted.
  frames = if scene == @scene { 1 } else { frames_to_settle }
  var block = List.filled(2 * frames * samples_in_frame, F32(0.0))
  @scene = scene
  @synth.set_scene(scene)
  @synth.fill(edit block)
  @meter.hear(block)

  for i, reading in judge(@meter.strengths(), scene) {
    @heights[i] += easing * (reading - @heights[i])
  }

  @heights.list()
}

fn judge(measured: List<F64>, scene: Scene) -> List<F64> {
  if scene.gear.din == 0.0 { return measured }

  // A flame's mistake has to fade with it when you lean away, or it could be seen and subtracted.
  in_full = Pitch.all.map(pitch => measured[Int(pitch)] / scene.share_of(pitch))
  scaled = Pitch.all.map(pitch => in_full[Int(pitch)] * misjudged_scale(scene, pitch))

  // That leaves the mistake that any ear makes even on a silent pitch, which a hush doesn't change.
  judged = misjudge(scaled, scene.gear, :you, 0.0)
  Pitch.all.map(pitch => max(judged[Int(pitch)], 0.0) * scene.share_of(pitch))
}

// How much too tall or too short a flame is, in proportion. Each number of voices has a mistake of
// its own, or the drop in a hush would show how tall one card is. That mistake lasts for the whole
// level, or two looks at the same voices could be averaged.
fn misjudged_scale(scene: Scene, pitch: Pitch) -> F64 {
  // The first streams are the miners' ears.
  stream = Miner.all.size + Pitch.all.size * scene.hum.on(pitch) + Int(pitch)
  var rng = random.stream(scene.gear.seed, stream)
  1.0 + eye_error * rng.normal()
}
