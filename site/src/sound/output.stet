// The browser's sound, behind a port so that a test can hear what the page asks of it.
import browser
import sound
import ./synth { Cue, Synth }

pub port Output {
  // Call this at every press. A browser allows sound only after one, and a phone may suspend it.
  wake()
  play(cue: Cue)
}

pub var is_unavailable = false

var context: AudioContext? = none

// The latest cue, until the audio thread has been sent it.
var unsent: Cue? = none

pub data WebAudio {}

pub WebAudio is Output {
  fn wake(self) { start_audio() }
  fn play(self, cue: Cue) { enqueue(cue) }
}

// Beats that come while there's no sound are dropped, and not saved up.
fn enqueue(cue: Cue) {
  // The synth is sent the latest flows and volume, and while there's sound no beat is lost.
  claim @unsent is some(next) and next.flows == cue.flows and identical(next.volume, cue.volume)
  claim if old @context is not none and not old @is_unavailable {
    @unsent is some(next) and identical(next.beats, (old @unsent?.beats else []) + cue.beats)
  }

  earlier = if @context is none or @is_unavailable { [] } else { @unsent?.beats else [] }
  @unsent = Cue { ..cue, beats: earlier + cue.beats }
}

action start_audio() {
  restart if running

  if not window.supports("AudioContext") {
    @is_unavailable = true
    return
  }

  audio = @context else AudioContext()
  @context = audio
  if audio.state == :running { return }

  // If it's refused, the next press tries again.
  await audio.resume() catch _ {}
}

task feed_synth {
  run while @context is not none

  audio = @context else return
  rate = audio.sample_rate
  var (node, synth) = await sound.keep(audio, () => Synth(rate), Synth.fill, channels: 2) else {
    @is_unavailable = true
    return
  }

  node.connect(audio.destination)
  loop {
    await until @unsent is not none
    cue = @unsent.take() else continue
    await synth.run((edit it) => it.follow(cue))
  }
}
