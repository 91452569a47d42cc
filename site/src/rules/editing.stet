// Editing a tap's part. Only the moves that an edit is about are touched, since a recorded snap's
// strength depends on the moves round it.
import ./ghost { Move, Step, lap, opening_set, openings_in_lap, other_parts }
import ./plumbing { Opening, Pipework, Tap, resting_openings }
import ./score { Score, Stretch }
import ./song { notes_per_tap, opening_for_note }
import ./tune { Tune }

// One of a tap's notes, counted from its lowest.
pub type Note = Int where 0 <= it < notes_per_tap

pub type Change = write(Note) | put_knock | take_knock | rub_out
pub data Edit { tap: Tap, stretch: Stretch, change: Change }

// What a tap does on one tick.
data Cell { opening: Opening, has_knock: Bool = false }

type Part = [Cell; lap]

// The tune's moves once the edit has been made. They're the same ones if it changes nothing.
pub fn Edit.moves_for(self, tune: Tune) -> List<Move> {
  // The other taps' moves all stay, in order. At most, some are eased and knocks are added.
  claim placings(result, @tap) == placings(tune.moves, @tap)

  score = Score(tune)
  blank: Part = [Cell { opening: resting_openings[Int(@tap)] }; lap]
  found = part_of(tune, score, @tap)
  wanted = @applied_to(found else blank, score, tune.pipework)

  if wanted != blank and found == wanted { return tune.moves }
  moves = if wanted == blank {
    tune.moves.filter(move => move.tap != @tap)
  } else {
    with_openings(tune.moves, @tap, found, wanted)
  }

  with_knocks(Tune { ..tune, moves }, score, @tap, wanted)
}

spec fn placings(moves: [Move], edited: Tap) -> [(Step, Tap, Opening, Bool)] {
  others = other_parts(moves, edited).filter(move => move.manner != :knock)
  others.map(move => (move.step, move.tap, move.opening, move.is_preset()))
}

fn part_of(tune: Tune, score: Score, tap: Tap) -> Part? {
  openings = try openings_in_lap(tune.moves, tap)
  var part: Part = [Cell { opening: 0 }; lap]
  for step in 0..lap {
    part[step] = Cell { opening: openings[step], has_knock: score.has_knock(tap, step) }
  }

  part
}

fn Edit.applied_to(self, found: Part, score: Score, pipework: Pipework) -> Part {
  claim every step in 0..lap {
    (was, now) = (found[step], result[step])
    if step < @stretch.first or step > @stretch.last {
      now == was
    } else {
      match @change {
        :write(_) => now.has_knock == was.has_knock
        :put_knock => now.opening == was.opening and now.has_knock
        :take_knock => now.opening == was.opening and not now.has_knock
        :rub_out => now.opening == resting_openings[Int(@tap)] and not now.has_knock
      }
    }
  }

  var part = found
  for step in @stretch.first..=@stretch.last {
    match @change {
      :write(note) => {
        part[step].opening = opening_for_note(pipework, score.ticks[step].openings, @tap, note)
      }
      :put_knock => part[step].has_knock = true
      :take_knock => part[step].has_knock = false
      :rub_out => part[step] = Cell { opening: resting_openings[Int(@tap)] }
    }
  }

  part
}

// Gives a tap the wanted opening on every tick.
fn with_openings(moves: [Move], tap: Tap, found: Part?, wanted: Part) -> List<Move> {
  claim other_parts(result, tap) == other_parts(moves, tap)

  claim result.any(move => move.tap == tap)
  claim every step in 0..lap { is_set(result, tap, step, wanted) }

  var kept = List<Move>()
  for at, move in moves {
    invariant other_parts(kept, tap) == other_parts(moves[..at], tap)

    if move.tap != tap {
      kept.push(move)
    } else if found is some(part)
        and what_stays(move, part[move.step], wanted[move.step]) is some(left) {
      kept.push(left)
    }
  }

  // With a move on the first step, each lap is as written, wherever the player has left the tap.
  needs_start = found?.map(cell => cell.opening) != wanted.map(cell => cell.opening)
    or kept.all(move => move.tap != tap)
  for step, cell in wanted {
    invariant (needs_start and step == 0) or kept.any(move => move.tap == tap)
    invariant every done in 0..step { is_set(kept, tap, done, wanted) }

    is_right = match opening_set(kept, tap, step) {
      some(opening) => opening == cell.opening
      none if step == 0 => not needs_start and wanted[lap - 1].opening == cell.opening
      none => wanted[step - 1].opening == cell.opening
    }

    if not is_right {
      kept.push(Move { step, tap, opening: cell.opening, manner: :ease })
    }
  }

  kept
}

// Whether a step's moves put a tap at its wanted opening, or it had that on the tick before.
spec fn is_set(moves: [Move], tap: Tap, step: Step, wanted: Part) -> Bool {
  (opening_set(moves, tap, step) else wanted[(step + lap - 1) % lap].opening)
    == wanted[step].opening
}

// What's left of a move when its tick is edited.
fn what_stays(move: Move, found: Cell, wanted: Cell) -> Move? {
  is_unmoved = wanted.opening == found.opening
  match move.manner {
    :knock if wanted == found => move
    :ease if is_unmoved => move
    // These may be a recorded snap, which is then as hard as it was.
    :turn | :preset if is_unmoved or wanted.has_knock => move
    // Other taps' snaps are judged by where this leaves the tap.
    :preset => Move { ..move, opening: wanted.opening }
    else => none
  }
}

// Whether a recorded turn knocks depends on the water, which an edit changes for every tap. So this
// mends each tick that has gained or lost a knock since `before`, or that the edited tap wants to.
fn with_knocks(tune: Tune, before: Score, edited: Tap, wanted: Part) -> List<Move> {
  claim placings(result, edited) == placings(tune.moves, edited)

  now = Score(tune)
  var moves = List<Move>()
  for at, move in tune.moves {
    invariant placings(moves, edited) == placings(tune.moves[..at], edited)

    is_unwanted =
      now.has_knock(move.tap, move.step) and not is_due(before, edited, wanted, move.tap, move.step)
    is_shut = move.manner == :turn and move.opening == 0
    moves.push(if is_shut and is_unwanted { Move { ..move, manner: :ease } } else { move })
  }

  for step, tick in now.ticks {
    invariant placings(moves, edited) == placings(tune.moves, edited)

    for tap in Tap.all {
      invariant placings(moves, edited) == placings(tune.moves, edited)

      if is_due(before, edited, wanted, tap, step) and not now.has_knock(tap, step) {
        moves.push(Move { step, tap, opening: tick.openings[Int(tap)], manner: :knock })
      }
    }
  }

  moves
}

fn is_due(before: Score, edited: Tap, wanted: Part, tap: Tap, step: Step) -> Bool {
  if tap == edited { wanted[step].has_knock } else { before.has_knock(tap, step) }
}
