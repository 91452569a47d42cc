// Editing a tap's part. Only the moves that an edit is about are touched, since a recorded snap's
// strength depends on the moves round it.
import ./ghost { Move, Step, lap, opening_set, openings_in_lap }
import ./plumbing { Opening, Pipework, Tap, resting_openings }
import ./score { Score, Stretch }
import ./song { notes_per_tap, opening_for_note }
import ./tune { Tune }

// One of a tap's notes, counted from its lowest.
pub type Note = Int where 0 <= it < notes_per_tap

pub type Change = write(Note) | put_knock | take_knock | rub_out
pub data Edit { tap: Tap, stretch: Stretch, change: Change }

// What a tap does on one tick.
data Cell { opening: Opening, has_knock: Bool = false }

type Part = [Cell; lap]

// The tune's moves once the edit has been made. They're the same ones if it changes nothing.
pub fn Edit.moves_for(self, tune: Tune) -> List<Move> {
  score = Score(tune)
  blank: Part = [Cell { opening: resting_openings[Int(@tap)] }; lap]
  found = part_of(tune, score, @tap)
  wanted = @applied_to(found else blank, score, tune.pipework)

  if wanted != blank and found == wanted { return tune.moves }
  moves = if wanted == blank {
    tune.moves.filter(move => move.tap != @tap)
  } else {
    with_openings(tune.moves, @tap, found, wanted)
  }

  with_knocks(Tune { ..tune, moves }, score, @tap, wanted)
}

fn part_of(tune: Tune, score: Score, tap: Tap) -> Part? {
  openings = try openings_in_lap(tune.moves, tap)
  var part: Part = [Cell { opening: 0 }; lap]
  for step in 0..lap {
    part[step] = Cell { opening: openings[step], has_knock: score.has_knock(tap, step) }
  }

  part
}

fn Edit.applied_to(self, found: Part, score: Score, pipework: Pipework) -> Part {
  var part = found
  for step in @stretch.first..=@stretch.last {
    match @change {
      :write(note) => {
        part[step].opening = opening_for_note(pipework, score.ticks[step].openings, @tap, note)
      }
      :put_knock => part[step].has_knock = true
      :take_knock => part[step].has_knock = false
      :rub_out => part[step] = Cell { opening: resting_openings[Int(@tap)] }
    }
  }

  part
}

// Gives a tap the wanted opening on every tick.
fn with_openings(moves: [Move], tap: Tap, found: Part?, wanted: Part) -> List<Move> {
  var kept: List<Move> = moves
  if found is some(part) {
    kept = moves.filter_map(move => {
      if move.tap == tap { what_stays(move, part[move.step], wanted[move.step]) } else { move }
    })
  }

  // With a move on the first step, the first lap is like the rest, wherever the tap was left.
  needs_start = found?.map(cell => cell.opening) != wanted.map(cell => cell.opening)
    or kept.all(move => move.tap != tap)
  for step, cell in wanted {
    is_right = match opening_set(kept, tap, step) {
      some(opening) => opening == cell.opening
      none if step == 0 => not needs_start and wanted[lap - 1].opening == cell.opening
      none => wanted[step - 1].opening == cell.opening
    }

    if not is_right {
      kept.push(Move { step, tap, opening: cell.opening, manner: :quiet })
    }
  }

  kept
}

// What's left of a move when its tick is edited.
fn what_stays(move: Move, found: Cell, wanted: Cell) -> Move? {
  is_unmoved = wanted.opening == found.opening
  match move.manner {
    :knock if wanted == found => move
    :quiet if is_unmoved => move
    // These may be a recorded snap, which is then as hard as it was.
    :turn | :gentle if is_unmoved or wanted.has_knock => move
    // Other taps' snaps are judged by where this leaves the tap.
    :gentle => Move { ..move, opening: wanted.opening }
    else => none
  }
}

// Whether a recorded turn knocks depends on the water, which an edit changes for every tap. So this
// mends each tick that has gained or lost a knock since `before`, or that the edited tap wants to.
fn with_knocks(tune: Tune, before: Score, edited: Tap, wanted: Part) -> List<Move> {
  now = Score(tune)
  var moves = tune.moves.map(move => {
    is_unwanted =
      now.has_knock(move.tap, move.step) and not is_due(before, edited, wanted, move.tap, move.step)
    is_shut = move.manner == :turn and move.opening == 0
    if is_shut and is_unwanted { Move { ..move, manner: :quiet } } else { move }
  })

  for step, tick in now.ticks {
    for tap in Tap.all {
      if is_due(before, edited, wanted, tap, step) and not now.has_knock(tap, step) {
        moves.push(Move { step, tap, opening: tick.openings[Int(tap)], manner: :knock })
      }
    }
  }

  moves
}

fn is_due(before: Score, edited: Tap, wanted: Part, tap: Tap, step: Step) -> Bool {
  if tap == edited { wanted[step].has_knock } else { before.has_knock(tap, step) }
}
