// The changes to the ghost's parts that can be undone, which are edits and finished recordings.
import ../rules/editing { Edit }
import ../rules/ghost { Move }
import ../rules/tune { Tune }
import ../rules/undo_history { UndoHistory }
import ./haunting

var history = UndoHistory([])

pub live can_undo = haunting.ghost.is_record_on() or @history.can_undo()
pub live can_redo = not haunting.ghost.is_record_on() and @history.can_redo()

pub fn load(moves: [Move]) { @history = UndoHistory(moves) }

// Finish, Stop and the end of a lap can each end a recording, so each is run through this. It's the
// only place where a recording joins the undo history.
pub fn keep_recording_ended_by(change: fn()) {
  was_on = haunting.ghost.is_record_on()
  change()
  if was_on and not haunting.ghost.is_record_on() { @history.add(haunting.ghost.moves) }
}

pub fn make(wanted: Edit, tune: Tune) {
  if haunting.ghost.is_record_on() { return }
  @history.add(wanted.moves_for(tune))
  haunting.replace_moves(@history.parts)
}

// A recording isn't in the history until it ends, so one that's under way is just dropped.
pub fn undo() {
  if not @can_undo { return }
  if not haunting.ghost.is_record_on() { @history.undo() }
  haunting.replace_moves(@history.parts)
}

pub fn redo() {
  if not @can_redo { return }
  @history.redo()
  haunting.replace_moves(@history.parts)
}
