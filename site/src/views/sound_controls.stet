// The controls for how the sound reaches you.
import icons { Icon }
import ../settings
import ../web_audio

pub view SoundControls() {
  <div class="sound-controls">
    <label>
      <input
        type="checkbox"
        role="switch"
        checked={settings.shows_picture}
        on.change={settings.show_picture(checked)}
      />
      "Picture"
    </label>
    if web_audio.is_unavailable {
      <p class="warning" role="alert">"No sound here. Try the picture."</p>
    } else {
      <label class="volume">
        <Icon name={if settings.volume == 0 { icons.volume_x } else { icons.volume_2 }}/>
        <input
          type="range"
          aria-label="Volume"
          min="0"
          max="100"
          on.keydown={if event.key.starts_with("Arrow") { event.stop_propagation() }}
          value={settings.volume}
          on.input={settings.set_volume(value)}
        />
      </label>
    }
  </div>
}
