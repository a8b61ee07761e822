// Runs the synthesizer on the browser's audio thread, and tells it what to play.
import browser
import sound
import worker
import ./audio/synth { Scene, Synth }
import ./audio/tones { Tone }
import ./sight
import ./speaker { Speaker }

// How far the synthesizer has got. A load that fails is tried again at once if there was a press
// during it, since the network may have come back before that press. Otherwise it waits for one.
type Progress = not_loaded | loading | pressed_while_loading | playing

var progress = Progress.not_loaded
var context: AudioContext? = none

// Whether to say that there's no sound. That lasts through each new try, so it doesn't blink.
pub var is_unavailable = false

// What the page has asked for.
var scene = Scene {}
var volume = 0.0
var waiting_tones: List<Tone> = []

// The hum never ends by itself, so it's silenced while the page is out of sight.
live gain = if sight.is_visible { @volume } else { 0.0 }

pub data WebAudio {}

pub WebAudio is Speaker {
  fn wake(self) { wake_up() }
  fn set_scene(self, next: Scene) { ask_for_scene(next) }
  fn play(self, tones: List<Tone>) { queue_tones(tones) }
  fn set_volume(self, level: F64) { ask_for_volume(level) }
}

fn ask_for_scene(next: Scene) { @scene = next }

fn ask_for_volume(level: F64) { @volume = level }

// A tone that can't sound now is dropped. Otherwise they'd pile up, and all sound at once later.
fn queue_tones(tones: [Tone]) {
  if @progress == :playing and @context?.state == :running { @waiting_tones.extend(tones) }
}

// This also brings the sound back after an interruption, such as a phone call or a lost connection.
action wake_up() {
  overlap if running

  if not window.supports("AudioContext") {
    @is_unavailable = true
    return
  }

  match @progress {
    :not_loaded => begin_loading()
    :loading => @progress = :pressed_while_loading
    :pressed_while_loading | :playing => {}
  }

  // A refusal lasts only as long as the interruption, and the next press tries again.
  if @context is some(context) {
    await context.resume() catch _ {}
  }
}

// A context remembers that a script failed to load, so each try needs a new one.
fn begin_loading() {
  @context = AudioContext()
  @progress = :loading
}

// The synthesizer lasts only as long as the task that loaded it, so this goes on to feed it.
task load_synth {
  run while @context is not none
  restart on @context

  audio = @context else return
  rate = audio.sample_rate
  var (node, synth) = await sound.keep(audio, () => Synth(rate), Synth.fill, channels: 2)
    else return recover_from(audio)

  output = GainNode(audio, gain: 0.0)
  node.connect(output)
  output.connect(audio.destination)
  @progress = :playing
  @is_unavailable = false
  await feed(edit synth, output, audio)
}

fn recover_from(failed: AudioContext) {
  @is_unavailable = true
  discard(failed)
  if @progress == :pressed_while_loading { return begin_loading() }
  @context = none
  @progress = :not_loaded
}

action discard(failed: AudioContext) {
  overlap if running

  await failed.close() catch _ {}
}

// Passes on each change that the page asks for, and never returns.
fn feed(edit synth: worker.Kept<Synth>, output: GainNode, audio: AudioContext) {
  loop {
    (sent_scene, sent_gain) = (@scene, @gain)
    tones = replace(edit @waiting_tones, [])
    output.gain.set_target_at_time(sent_gain, audio.current_time, 0.03)
    await synth.run((edit it) => {
      // The tones go first, so that a new hum damps them too.
      it.play(tones)
      it.set_scene(sent_scene)
    })

    await until @scene != sent_scene or @gain != sent_gain or not @waiting_tones.is_empty()
  }
}
