// The optional picture of the sound. A flame's height is what a good ear makes of its pitch through
// the gear. Its flicker is only for show, since the sound's own would give away the masking.
import math { tau }
import random
import ./audio/synth { Scene }
import ./cards { Chord, Pitch }
import ./gear { Gear }
import ./miners { Miner }
import ./senses { masked, mistakes_of }

pub const frame_time = 50ms

// Under the gear, the flames are given the mistakes of a good ear.
const eye_error = 0.1

// In each frame, the flames go this much of the way to their latest heights.
const easing = 0.4

// The most that a flame would flicker, in proportion, under a din of 1.
const flicker_depth = 0.15

pub type Picture { heights: [F64; 5] = [0.0; 5], seconds: F64 = 0.0 }

pub fn Picture.new() -> Picture { Picture {} }

// Moves on by `frame_time`, and returns how many voices each pitch seems to have.
pub fn Picture.next_frame(edit self, scene: Scene) -> List<F64> {
  @move_toward(steady_heights(scene), scene.gear.din)
  @heights.list()
}

// Two scenes on one level whose flames are equally tall move them alike, frame after frame. So a
// flame's motion says nothing more about the cards or the masking.
pub proof fn moves_by_heights_alone(picture: Picture, a: Scene, b: Scene) {
  require identical(steady_heights(a), steady_heights(b)), identical(a.gear.din, b.gear.din)
  claim if step(picture, a) returns next { identical(step(picture, b), next) }
}

// A claim can't make a call that edits the picture, so this moves a copy of it.
fn step(picture: Picture, scene: Scene) -> (Picture, List<F64>) {
  var next = copy picture
  flames = next.next_frame(scene)
  (next, flames)
}

fn Picture.move_toward(edit self, steady: [F64], din: F64) {
  @seconds += frame_time.float_seconds()
  for i, height in steady {
    flickering = height * (1.0 + flicker_depth * din * flicker(i, @seconds))
    @heights[i] += easing * (flickering - @heights[i])
  }
}

// From -1 to 1. Each flame keeps a time of its own.
fn flicker(flame: Int, seconds: F64) -> F64 {
  angle = tau * seconds * (1.0 + 0.13 * F64(flame))
  0.5 * ((0.9 * angle).sin() + (2.3 * angle).sin())
}

// A flame's mistake has to fade with it when you lean away, or it could be seen and subtracted.
fn steady_heights(scene: Scene) -> List<F64> {
  judged = judge(scene.hum, scene.gear)
  Pitch.all.map(pitch => max(judged[Int(pitch)], 0.0) * scene.share_of(pitch))
}

// A flame has the stray voices that any ear has, which a hush doesn't change, but a scale of its
// own in place of an ear's bias.
fn judge(hum: Chord, gear: Gear) -> List<F64> {
  heard = masked(hum, gear, :you)
  if gear.din == 0.0 { return heard }
  mistakes = mistakes_of(:you, gear)
  Pitch.all.map(pitch => {
    heard[Int(pitch)] * misjudged_scale(hum, gear, pitch) + mistakes[Int(pitch)].stray_voices
  })
}

// How much too tall or too short a flame is, in proportion. Each number of voices has a mistake of
// its own, or the drop in a hush would show how tall one card is. That mistake lasts for the whole
// level, or two looks at the same voices could be averaged.
fn misjudged_scale(hum: Chord, gear: Gear, pitch: Pitch) -> F64 {
  // The first streams are the miners' ears.
  stream = Miner.all.size + Pitch.all.size * hum.on(pitch) + Int(pitch)
  var rng = random.stream(gear.seed, stream)
  1.0 + eye_error * rng.normal()
}
