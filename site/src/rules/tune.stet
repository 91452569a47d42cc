// Everything that it takes to play a piece again.
import ./flow { Flows }
import ./ghost { Move, Tempo, usual_tempo }
import ./plumbing { Openings, Pipework, Tap, resting_openings }
import ./song { song }

pub data Tune {
  tempo: Tempo = usual_tempo,
  pipework: Pipework = Pipework {},
  openings: Openings = resting_openings,
  moves: List<Move> = [],
}

// Playing along with a tune, or speeding it up, doesn't make it another one.
pub fn Tune.is_same_piece(self, other: Tune) -> Bool { @holds(other) and other.holds(self) }

// Whether this has all that's worth keeping in the other: its pipes, its recording and any chord.
pub fn Tune.holds(self, other: Tune) -> Bool {
  @pipework == other.pipework
    and @moves == other.moves
    and (@openings == other.openings or not other.is_chord())
}

fn Tune.is_chord(self) -> Bool {
  if not @moves.is_empty() { return false }
  flows = Flows(@pipework, @openings)
  Tap.all.count(tap => song(tap, flows.out_of(tap)) is not none) >= 2
}
