// How much louder a knock bangs on a loose pipe.
import ../rules/bathroom { Bang }
import ../rules/source { Snap, Source }
import ./clang { peak_of }
import ./parts { limited, unlimited }

// A bang's click usually takes it to this share of the most that it could peak at.
const usual_share = 0.96

// What a bang's samples are multiplied by. That doubles its peak at the speaker, unless it could
// then be louder than its snap.
pub fn gain_of(bang: Bang) -> F64 {
  claim result >= 1.0
  claim if bang.cushion != :loose or bang.source is none { result == 1.0 }

  if bang.cushion != :loose { return 1.0 }
  source = bang.source else return 1.0
  most = peak_of(bang).most
  (usual, allowed) = (usual_share * most, ceiling(source) / most)
  wanted = 2.0 * limited(usual)
  gain = if wanted < limited(allowed * usual) { unlimited(wanted) / usual } else { allowed }

  // A bare bang may already be as near to its snap as it can safely go.
  if gain > 1.0 { gain } else { 1.0 }
}

// Snaps whose pulses have met add their energies, as the pulses do.
fn ceiling(source: Source) -> F64 {
  first = least_peak(source.snap)
  first.hypot(least_peak(source.second else return first))
}

fn least_peak(snap: Snap) -> F64 {
  Snap { pipe, strength, length, cushion, .. } = snap
  peak_of(Bang { struck: :snapped_tap, fitting: pipe, strength, length, cushion }).least
}
