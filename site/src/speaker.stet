// Tells the synth what the bathroom is doing, and how loud to be.
import ./sound/output { Output }
import ./sound/synth { Cue }
import ./state/clock
import ./state/room

pub type Volume = Int where 0 <= it <= 100

pub var volume: Volume = 85
pub var is_muted = false

// A hidden tab gets no frames, so the bathroom stops. Its notes shouldn't drone on meanwhile.
var is_hidden = false

// The ear hears this curve as an even rise.
live gain = if @is_muted or @is_hidden { 0.0 } else { (F64(@volume) / 100.0).powi(2) }

pub fn toggle_mute() { @is_muted = not @is_muted }

pub fn set_volume(level: Volume) {
  @volume = level
  @is_muted = false
}

task watch_visibility {
  loop {
    await Window.wait_for(["visibilitychange"])
    @is_hidden = not Window.is_visible()
  }
}

task send_cues {
  var sent_tick = 0
  loop {
    (flows, level) = (room.flows.at_taps(), @gain)
    fresh = clock.recent.filter(played => played.tick > sent_tick)
    sent_tick = clock.ticks
    Output.play(Cue {
      flows,
      volume: level,
      beats: fresh.map(played => (played.time, played.beat)),
    })

    await until room.flows.at_taps() != flows or @gain != level or clock.ticks != sent_tick
  }
}
