// Everything that it takes to play a piece again.
import ./ghost { Move, Tempo, usual_tempo }
import ./plumbing { Openings, Pipework, resting_openings }

pub data Tune {
  tempo: Tempo = usual_tempo,
  pipework: Pipework = Pipework {},
  openings: Openings = resting_openings,
  moves: List<Move> = [],
}

// Playing along with a tune, or speeding it up, doesn't make it another one.
pub fn Tune.is_same_piece(self, other: Tune) -> Bool {
  @pipework == other.pipework and @moves == other.moves
}
