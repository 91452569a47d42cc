// The ghost as it is now, and what it does to the room.
import ../rules/ghost { Ghost, Move }
import ../rules/plumbing { Opening, Tap }
import ./room

pub var ghost = Ghost([])

// The tap that the ghost last had its hands on.
pub var haunted_tap: Tap? = none

pub fn load(moves: [Move]) {
  @ghost = Ghost(moves)
  @haunted_tap = none
}

pub fn play() { @ghost.play() }

// The ghost leaves its taps at rest, so that no note drones on. Unlike `hand_back`, this doesn't
// settle the water: no part plays on, and a flick that the player has begun should still knock.
pub fn rest() {
  for tap in Tap.all {
    if @ghost.is_playing(tap) { room.put_at_rest(tap) }
  }

  @ghost.rest()
  @haunted_tap = none
}

pub fn wait_to_record() {
  @ghost.wait_to_record()
  room.settle()
}

pub fn end_recording() { @ghost.end_recording() }

// Shows the ghost a turn that the player is about to make.
pub fn watch(tap: Tap, opening: Opening, is_held: Bool) {
  @ghost.watch(tap, room.bathroom.openings[Int(tap)], opening, is_held)
}

pub fn toggle_mute(tap: Tap) {
  if @ghost.is_playing(tap) { hand_back(tap) }
  @ghost.toggle_mute(tap)
}

pub fn replace_moves(take moves: List<Move>) {
  for tap in @ghost.replace_moves(moves) { hand_back(tap) }
  if @ghost.mode == :resting { @haunted_tap = none }
}

// Gives up one tap while the other parts may play on. They have to knock as the roll now shows, so
// their next snaps are judged by the water that this leaves them.
fn hand_back(tap: Tap) {
  room.put_at_rest(tap)
  room.settle()
}

// Makes the moves that are due before the next tick.
pub fn advance() {
  room.make_all(@ghost.catch_up())
  moves = @ghost.advance()
  room.make_all(moves)
  if moves.last() is some(move) { @haunted_tap = move.tap }
}
