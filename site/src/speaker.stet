// Connects the bathroom to the browser's sound.
import browser
import sound
import ./player
import ./sound/synth { Synth }

pub type Volume = Int where 0 <= it <= 100

pub var volume: Volume = 80
pub var is_muted = false
pub var is_unavailable = false

// A browser allows sound only after a click or a key press, so this is made at the first one.
var context: AudioContext? = none

// A hidden tab gets no frames, so the bathroom stops. Its notes shouldn't drone on meanwhile.
var is_hidden = false

// The ear hears this curve as an even rise.
live gain = if @is_muted or @is_hidden { 0.0 } else { (F64(@volume) / 100.0).powi(2) }

pub fn toggle_mute() { @is_muted = not @is_muted }

pub fn set_volume(level: Volume) {
  @volume = level
  @is_muted = false
}

// Call this at every press, since a phone may suspend the sound at any time.
pub action wake() {
  restart if running

  if not window.supports("AudioContext") {
    @is_unavailable = true
    return
  }

  audio = @context else AudioContext()
  @context = audio
  if audio.state == :running { return }
  await audio.resume() catch _ { @is_unavailable = true }
}

task watch_visibility {
  loop {
    await Window.wait_for(["visibilitychange"])
    @is_hidden = not Window.is_visible()
  }
}

task feed_synth {
  run while @context is not none

  audio = @context else return
  rate = audio.sample_rate
  var (node, synth) = await sound.keep(audio, () => Synth(rate), Synth.fill, channels: 2) else {
    @is_unavailable = true
    return
  }

  node.connect(audio.destination)
  loop {
    (flows, level) = (player.flows, @gain)
    await synth.run((edit it) => {
      it.set_flows(flows)
      it.set_volume(level)
    })

    await until player.flows != flows or @gain != level
  }
}
