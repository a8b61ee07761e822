// The controls for how the sound reaches you.
import icons { Icon }
import ../settings
import ../web_audio

pub view SoundControls() {
  <div class="sound-controls">
    if web_audio.is_unavailable {
      <p class="warning" role="alert">"This browser can't play the sound."</p>
    } else {
      <label class="volume">
        <Icon name={if settings.volume == 0 { icons.volume_x } else { icons.volume_2 }}/>
        <input
          type="range"
          aria-label="Volume"
          min="0"
          max="100"
          value={settings.volume}
          on.input={settings.set_volume(value)}
        />
      </label>
    }
  </div>
}
