// Runs the synthesizer on the browser's audio thread, and keeps it told of what to play.
import browser
import sound
import ./audio/synth { Scene, Synth }
import ./audio/tones { Tone }
import ./sight
import ./speaker { Speaker }

pub var is_unavailable = false

var context: AudioContext? = none
var is_connected = false
var scene = Scene {}
var volume = 0.0
var waiting_tones: List<Tone> = []

// Whether there's been a press since the synthesizer began to load. If so, a load that fails is
// tried again at once, since the network may have come back before that press.
var is_wanted = false

// The hum never ends by itself, so it's silenced while the page is out of sight.
live gain = if sight.is_visible { @volume } else { 0.0 }

pub data WebAudio {}

pub WebAudio is Speaker {
  fn wake(self) { start_context() }
  fn set_scene(self, next: Scene) { keep_scene(next) }
  fn play(self, tones: List<Tone>) { keep_tones(tones) }
  fn set_volume(self, level: F64) { keep_volume(level) }
}

// This also brings the sound back after an interruption, such as a phone call or a lost connection.
action start_context() {
  overlap if running

  if not window.supports("AudioContext") {
    @is_unavailable = true
    return
  }

  @is_wanted = true
  if @context is none { @context = AudioContext() }

  // A refusal lasts only as long as the interruption, and the next press tries again.
  if @context is some(context) {
    await context.resume() catch _ {}
  }
}

// A context remembers that a script failed to load, and never fetches it again.
action discard(failed: AudioContext) {
  overlap if running

  await failed.close() catch _ {}
}

fn keep_scene(next: Scene) { @scene = next }

fn keep_volume(level: F64) { @volume = level }

// A tone that can't sound now is dropped. Otherwise they'd pile up, and all sound at once later.
fn keep_tones(tones: [Tone]) {
  if @is_connected and @context?.state == :running { @waiting_tones.extend(tones) }
}

task run_synth {
  run while @context is not none
  restart on @context

  audio = @context else return
  rate = audio.sample_rate
  @is_wanted = false
  var (node, synth) = await sound.keep(audio, () => Synth(rate), Synth.fill, channels: 2) else {
    @is_unavailable = true
    discard(audio)
    @context = if @is_wanted { AudioContext() } else { none }
    return
  }

  output = GainNode(audio, gain: 0.0)
  node.connect(output)
  output.connect(audio.destination)
  @is_connected = true
  @is_unavailable = false

  loop {
    (sent_scene, sent_gain) = (@scene, @gain)
    tones = replace(edit @waiting_tones, [])
    output.gain.set_target_at_time(sent_gain, audio.current_time, 0.03)
    await synth.run((edit it) => {
      // The tones go first, so that a new hum damps them too.
      it.play(tones)
      it.set_scene(sent_scene)
    })

    await until @scene != sent_scene or @gain != sent_gain or not @waiting_tones.is_empty()
  }
}
