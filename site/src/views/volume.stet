import icons { Icon }
import ../sound/output
import ../speaker
import ./slider { Slider }

pub view VolumeControl() {
  <div class="volume">
    if output.is_unavailable {
      <p role="status" class="warning">"No sound here. It needs a recent browser, and https."</p>
    } else {
      <button
        class="ghost icon"
        aria-label="Mute"
        aria-pressed={speaker.is_muted}
        on.click={speaker.toggle_mute()}
      >
        <Icon name={if speaker.is_muted { icons.volume_x } else { icons.volume_2 }}/>
      </button>
      <Slider
        class="slider"
        min="0"
        max="100"
        aria-label="Volume"
        level={speaker.volume}
        on.set={speaker.set_volume(value)}
      />
    }
  </div>
}
