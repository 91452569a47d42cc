// The bathroom as it is now, and the roll of what's been heard in it.
import ../drawing/roll { Roll }
import ../rules/bathroom { Bathroom, Beat, shower_water }
import ../rules/ghost { Move, Step }
import ../rules/plumbing {
  Cushion, Length, Opening, Openings, Pipe, Pipework, Tap, resting_openings,
}
import ../rules/song { song }

pub var bathroom = Bathroom(Pipework {}, resting_openings)
pub var roll = Roll()

pub live flows = @bathroom.flows()
pub live songs = Tap.all.map(tap => song(tap, @flows.out_of(tap)))
pub live water = shower_water(@flows)

pub fn load(pipework: Pipework, openings: Openings) {
  @bathroom = Bathroom(pipework, openings)
  @roll = Roll()
}

pub fn set_length(pipe: Pipe, length: Length) { @bathroom.pipework.lengths[Int(pipe)] = length }

pub fn set_cushion(pipe: Pipe, cushion: Cushion) {
  @bathroom.pipework.cushions[Int(pipe)] = cushion
}

// The ghost doesn't see this turn, so the player's go through `taps.turn`.
pub fn turn(tap: Tap, opening: Opening) { @bathroom.turn(tap, opening) }

// It makes no knock, and the other taps' next snaps are still judged by the last tick's flows.
pub fn put_at_rest(tap: Tap) { @bathroom.ease(tap, resting_openings[Int(tap)]) }

pub fn settle() { @bathroom.settle() }
pub fn make_all(moves: [Move]) { @bathroom.make_all(moves) }

pub fn tick(step: Step) -> Beat {
  beat = @bathroom.tick()
  @roll.mark(step, @songs, beat)
  beat
}
