// The bathroom as it is now, and what the player can do to it.
import ./rules/bathroom { Bathroom, Beat, shower_water }
import ./rules/plumbing { Cushion, Length, Opening, Pipe, Pipework, Tap }
import ./rules/song { opening_for_note, song }

// The shower starts as a dribble, which is too little to sing.
pub var room = Bathroom(Pipework {}, [0, 0, 18, 18, 0, 0])

pub live flows = @room.flows()
pub live songs = Tap.all.map(tap => song(tap, @flows.out_of(tap)))
pub live water = shower_water(@flows)

pub fn turn(tap: Tap, opening: Opening) { @room.turn(tap, opening) }

pub fn find_note(tap: Tap, note: Int) {
  turn(tap, opening_for_note(@room.pipework, @room.openings, tap, note))
}

pub fn set_length(pipe: Pipe, length: Length) { @room.pipework.lengths[Int(pipe)] = length }
pub fn set_cushion(pipe: Pipe, cushion: Cushion) { @room.pipework.cushions[Int(pipe)] = cushion }

// What was heard on a tick. `time` is in milliseconds, on the clock of the page's frames.
pub data Played { key tick: Int, time: F64, beat: Beat }

const ticks_remembered = 6
const ms_per_tick = 125.0

pub var ticks = 0

// The last few ticks, oldest first.
pub var history: List<Played> = []

// How much of the current tick has passed, from 0 to 1.
pub var phase = 0.0

task keep_time {
  var last_tick = await Window.next_frame()
  loop {
    now = await Window.next_frame()

    // A hidden tab gets no frames. The ticks that it missed are dropped, and not played in a rush.
    if now - last_tick > 4.0 * ms_per_tick { last_tick = now - ms_per_tick }
    while now - last_tick >= ms_per_tick {
      last_tick += ms_per_tick
      tick(last_tick)
    }

    @phase = (now - last_tick) / ms_per_tick
  }
}

fn tick(time: F64) {
  @ticks += 1
  @history.push(Played { tick: @ticks, time, beat: @room.tick() })
  if @history.size > ticks_remembered { _ = @history.remove(0) }
}
