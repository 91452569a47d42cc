// The player's tune, and the controls that reach several parts of the state at once.
import ../rules/ghost { Tempo, usual_tempo }
import ../rules/plumbing { Openings, Tap, resting_openings }
import ../rules/tune { Tune }
import ./edits
import ./haunting
import ./keys
import ./room

pub var tempo: Tempo = usual_tempo

pub live tune = Tune {
  tempo: @tempo,
  pipework: room.bathroom.pipework,
  openings: own_openings([]),
  moves: haunting.ghost.moves,
}

// The ghost's taps are always on the move, so a tune has those at rest.
fn own_openings(left_alone: [Tap]) -> Openings {
  var openings = room.bathroom.openings
  for tap in Tap.all {
    if haunting.ghost.has_part(tap) and not left_alone.has(tap) {
      openings[Int(tap)] = resting_openings[Int(tap)]
    }
  }

  openings
}

// The tune as it sounds with some parts muted, whose taps are then the player's.
pub fn tune_without(muted: [Tap]) -> Tune {
  moves = haunting.ghost.moves.filter(move => not muted.has(move.tap))
  Tune { ..@tune, openings: own_openings(muted), moves }
}

pub fn set_tempo(beats_a_minute: Tempo) { @tempo = beats_a_minute }

pub fn load(chosen: Tune) {
  room.load(chosen.pipework, chosen.openings)
  haunting.load(chosen.moves)
  edits.load(chosen.moves)
  @tempo = chosen.tempo
  keys.forget_all()
}

pub fn record() {
  haunting.wait_to_record()
  keys.press_again()
}

pub fn finish_recording() {
  edits.keep_recording_ended_by(() => haunting.end_recording())
}

pub fn stop() { edits.keep_recording_ended_by(() => haunting.rest()) }

// Easing every tap leaves none with an earlier flow to be snapped on. So the water isn't settled,
// which would give the shower's taps one.
pub fn hush() {
  keys.forget_all()
  stop()
  for tap in Tap.all { room.put_at_rest(tap) }
}
