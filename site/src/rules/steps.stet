// The edits and recordings that can be undone and redone.
import extra/undo
import ./ghost { Move }

// A link's tune may be large, and each step has a copy.
const steps_remembered = 200

// `parts` are the ghost's moves as the last step left them, so they leave out a recording that's
// under way.
pub type Steps { pub readonly parts: List<Move>, history: undo.History<List<Move>> }
  claim @history.max_steps >= 100

pub fn Steps.new(take parts: List<Move>) -> Steps {
  Steps { parts, history: undo.History<List<Move>>.new(max_steps: steps_remembered) }
}

// It's no step if the parts are as they were.
pub fn Steps.add(edit self, take parts: List<Move>) {
  claim @parts == old parts
  claim if old parts == old @parts {
    identical(self, old self)
  } else {
    @can_undo() and not @can_redo() and undone(self).parts == old @parts
  }

  if parts != @parts { @history.record(replace(edit @parts, parts)) }
}

pub fn Steps.can_undo(self) -> Bool { @history.can_undo() }
pub fn Steps.can_redo(self) -> Bool { @history.can_redo() }

pub fn Steps.undo(edit self) { @history.undo(edit @parts) }
pub fn Steps.redo(edit self) { @history.redo(edit @parts) }

fn undone(take steps: Steps) -> Steps {
  steps.undo()
  steps
}

fn redone(take steps: Steps) -> Steps {
  steps.redo()
  steps
}

// Redo gives back exactly the parts that were undone, and can itself be undone.
pub proof fn undo_and_redo_cancel_out(steps: Steps) {
  claim if steps.can_undo() { redone(undone(steps)).parts == steps.parts }
  claim if steps.can_redo() { undone(redone(steps)).parts == steps.parts }
}

fn numbered(number: Int) -> List<Move> {
  List.filled(number, Move { step: 0, tap: :bath, opening: 9 })
}

type Press = add(Bool, Bool) | undo | redo

test "steps are a line of versions, with a place in it" (presses: List<Press>) {
  var steps = Steps([]), versions: List<Int> = [0], at = 0
  for press in presses {
    match press {
      :add(is_odd, is_big) => {
        number = (if is_odd { 1 } else { 0 }) + (if is_big { 2 } else { 0 })
        steps.add(numbered(number))
        if number != versions[at] { (versions, at) = (versions[..=at] + [number], at + 1) }
      }
      :undo => {
        steps.undo()
        at = max(at - 1, 0)
      }
      :redo => {
        steps.redo()
        at = min(at + 1, versions.size - 1)
      }
    }

    expect steps.parts == numbered(versions[at])
    expect steps.can_undo() == (at > 0) and steps.can_redo() == (at < versions.size - 1)
  }
}

test "the last 200 steps are remembered" {
  var steps = Steps([])
  for number in 1..=250 { steps.add(numbered(number)) }
  while steps.can_undo() { steps.undo() }
  expect steps.parts == numbered(50)
  while steps.can_redo() { steps.redo() }
  expect steps.parts == numbered(250)
}
