// The bathroom as it is now, and what the player can do to it.
import ./rules/bathroom { Bathroom }
import ./rules/plumbing { Opening, Pipework, Tap }
import ./rules/song { song }

// The shower starts as a dribble, which is too little to sing.
pub var room = Bathroom(Pipework {}, [0, 0, 18, 18, 0, 0])

pub live flows = @room.flows()
pub live songs = Tap.all.map(tap => song(tap, @flows.out_of(tap)))

pub fn turn(tap: Tap, opening: Opening) { @room.turn(tap, opening) }
