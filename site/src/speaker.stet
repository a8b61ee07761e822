// All the sound that the page makes goes through this port, so that a test can listen in.
import ./audio/cues { Cue }
import ./audio/synth { Scene }
import ./audio/tones { Tone }
import ./levels { Level }

pub port Speaker {
  // A browser allows sound only once there's been a click or a key press, so call this from one.
  wake()
  set_scene(scene: Scene)
  play(tones: List<Tone>)

  // `level` runs from 0 to 1.
  set_volume(level: F64)
}

// The level says which side each rival is heard from.
pub fn cue(sound: Cue, level: Level) { Speaker.play(sound.tones(level.seating())) }
