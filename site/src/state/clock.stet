// The clock, which moves the ghost and the bathroom on, a tick at a time.
import ../rules/bathroom { Beat }
import ../rules/ghost { ticks_per_beat }
import ./edits
import ./haunting
import ./player
import ./room

// What was heard on a tick. `time` is in milliseconds, on the clock of the page's frames.
pub data Played { key tick: Int, time: F64, beat: Beat }

const ticks_remembered = 6

pub var ticks = 0

// How much of the current tick has passed, from 0 to 1.
pub var phase = 0.0

// The last few ticks, oldest first.
pub var recent: List<Played> = []

task keep_time {
  var last_tick = await Window.next_frame()
  loop {
    now = await Window.next_frame()
    ms_per_tick = 60_000.0 / F64(ticks_per_beat * player.tempo)

    // A hidden tab gets no frames. The ticks that it missed are dropped, and not played in a rush.
    if now - last_tick > 4.0 * ms_per_tick { last_tick = now - ms_per_tick }
    while now - last_tick >= ms_per_tick {
      last_tick += ms_per_tick
      tick(last_tick)
    }

    @phase = (now - last_tick) / ms_per_tick
  }
}

fn tick(time: F64) {
  step = haunting.ghost.step
  edits.keep_recording_ended_by(() => haunting.advance())

  beat = room.tick(step)
  @ticks += 1
  @recent.push(Played { tick: @ticks, time, beat })
  if @recent.size > ticks_remembered { _ = @recent.remove(0) }
}
