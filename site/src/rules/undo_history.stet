// The edits and recordings that can be undone and redone.
import extra/undo
import ./ghost { Move }

// A link's tune may be large, and each version of its parts is a copy.
const versions_remembered = 200

// `parts` are the ghost's moves in the current version, so they leave out a recording that's
// under way.
pub type UndoHistory { pub readonly parts: List<Move>, others: undo.History<List<Move>> }
  claim @others.max_steps >= 100

pub fn UndoHistory.new(take parts: List<Move>) -> UndoHistory {
  UndoHistory { parts, others: undo.History<List<Move>>.new(max_steps: versions_remembered) }
}

// There's no new version if the parts are as they were.
pub fn UndoHistory.add(edit self, take parts: List<Move>) {
  claim @parts == old parts
  claim if old parts == old @parts {
    identical(self, old self)
  } else {
    @can_undo() and not @can_redo() and undone(self).parts == old @parts
  }

  if parts != @parts { @others.record(replace(edit @parts, parts)) }
}

pub fn UndoHistory.can_undo(self) -> Bool { @others.can_undo() }
pub fn UndoHistory.can_redo(self) -> Bool { @others.can_redo() }

pub fn UndoHistory.undo(edit self) { @others.undo(edit @parts) }
pub fn UndoHistory.redo(edit self) { @others.redo(edit @parts) }

fn undone(take history: UndoHistory) -> UndoHistory {
  history.undo()
  history
}

fn redone(take history: UndoHistory) -> UndoHistory {
  history.redo()
  history
}

// Redo gives back exactly the parts that were undone, and can itself be undone.
pub proof fn undo_and_redo_cancel_out(history: UndoHistory) {
  claim if history.can_undo() { redone(undone(history)).parts == history.parts }
  claim if history.can_redo() { undone(redone(history)).parts == history.parts }
}

fn numbered(number: Int) -> List<Move> {
  List.filled(number, Move { step: 0, tap: :bath, opening: 9 })
}

type Press = add(Bool, Bool) | undo | redo

test "the undo history is a line of versions, with a place in it" (presses: List<Press>) {
  var history = UndoHistory([]), versions: List<Int> = [0], at = 0
  for press in presses {
    match press {
      :add(is_odd, is_big) => {
        number = (if is_odd { 1 } else { 0 }) + (if is_big { 2 } else { 0 })
        history.add(numbered(number))
        if number != versions[at] { (versions, at) = (versions[..=at] + [number], at + 1) }
      }
      :undo => {
        history.undo()
        at = max(at - 1, 0)
      }
      :redo => {
        history.redo()
        at = min(at + 1, versions.size - 1)
      }
    }

    expect history.parts == numbered(versions[at])
    expect history.can_undo() == (at > 0) and history.can_redo() == (at < versions.size - 1)
  }
}

test "the last 200 changes can be undone" {
  var history = UndoHistory([])
  for number in 1..=250 { history.add(numbered(number)) }
  while history.can_undo() { history.undo() }
  expect history.parts == numbered(50)
  while history.can_redo() { history.redo() }
  expect history.parts == numbered(250)
}
