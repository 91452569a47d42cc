// The player's hands on the taps. The ghost sees every turn that's made here.
import ../rules/plumbing { Opening, Tap }
import ../rules/song { middle_note, opening_for_note }
import ./haunting
import ./room

pub fn turn(tap: Tap, opening: Opening, is_held: Bool = false) {
  haunting.watch(tap, opening, is_held)
  room.turn(tap, opening)
}

pub fn find_note(tap: Tap, note: Int = middle_note, is_held: Bool = false) {
  turn(tap, opening_for_note(room.bathroom.pipework, room.bathroom.openings, tap, note), is_held)
}

// A tap that's shut already is flung open first, so that it can be played like a drum.
pub fn snap(tap: Tap) {
  if room.bathroom.openings[Int(tap)] == 0 { find_note(tap) }
  turn(tap, 0)
}
