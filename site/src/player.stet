// The bathroom as it is now, and what the player can do to it.
import ./rules/bather { Cry }
import ./rules/bathroom { Bang, Bathroom, shower_water }
import ./rules/plumbing { Opening, Pipework, Tap }
import ./rules/song { song }

// The shower starts as a dribble, which is too little to sing.
pub var room = Bathroom(Pipework {}, [0, 0, 18, 18, 0, 0])

pub live flows = @room.flows()
pub live songs = Tap.all.map(tap => song(tap, @flows.out_of(tap)))
pub live water = shower_water(@flows)

pub fn turn(tap: Tap, opening: Opening) { @room.turn(tap, opening) }

// A bang stays in the picture for a few ticks.
pub data Flash { key id: (Int, Int), tick: Int, bang: Bang }

const ticks_shown = 5
const ms_per_tick = 125.0

pub var ticks = 0
pub var flashes: List<Flash> = []

// The bather's latest cry and its tick, for as long as it stays in the picture.
pub var outcry: (Cry, Int)? = none

// How much of the current tick has passed, from 0 to 1.
pub var phase = 0.0

task keep_time {
  var last_tick = await Window.next_frame()
  loop {
    now = await Window.next_frame()

    // A hidden tab gets no frames. The ticks that it missed are dropped, and not played in a rush.
    if now - last_tick > 4.0 * ms_per_tick { last_tick = now - ms_per_tick }
    while now - last_tick >= ms_per_tick {
      last_tick += ms_per_tick
      tick()
    }

    @phase = (now - last_tick) / ms_per_tick
  }
}

fn tick() {
  @ticks += 1
  now = @ticks
  beat = @room.tick()
  @flashes.retain(flash => now - flash.tick < ticks_shown)
  for i, bang in beat.bangs { @flashes.push(Flash { id: (now, i), tick: now, bang }) }
  if @outcry is some((_, since)) and now - since > ticks_shown { @outcry = none }
  if beat.yelp is some(yelp) { @outcry = (yelp.cry, now) }
}
