import ./bathroom { Bathroom }
import ./plumbing { Pipework }

fn run(edit ghost: Ghost, ticks: Int) -> List<(Int, Tap, Int)> {
  made = List.filled_by(ticks, _ => ghost.advance()).flat_map(moves => moves)
  made.map(move => (Int(move.step), move.tap, Int(move.opening)))
}

test "a lesson starts at the first move, lasts one lap, and is then repeated" {
  var ghost = Ghost([])
  ghost.begin_lesson()
  expect run(edit ghost, 100) == [] and ghost.mode == :waiting
  ghost.watch(:bath, 0, 30)
  expect run(edit ghost, 10) == []
  ghost.watch(:bath, 30, 0)
  expect run(edit ghost, lap - 11) == [] and ghost.mode is :learning(_)
  expect run(edit ghost, 1) == [] and ghost.mode == :playing
  for _ in 0..2 {
    expect run(edit ghost, lap) == [(0, :bath, 0), (0, :bath, 30), (10, :bath, 0)]
  }
}

test "a second lesson replaces the parts that it touches, and the others play on" {
  var ghost =
    Ghost([Move { step: 8, tap: :bath, opening: 30 }, Move { step: 9, tap: :basin, opening: 20 }])
  ghost.begin_lesson()
  _ = run(edit ghost, 5)
  ghost.watch(:bath, 0, 44)
  expect run(edit ghost, lap) == [(9, :basin, 20)]
  expect run(edit ghost, lap) == [(5, :bath, 0), (5, :bath, 44), (9, :basin, 20)]
}

test "a drag leaves one move for each tick" {
  var ghost = Ghost([])
  ghost.begin_lesson()
  for opening in 1..=40 { ghost.watch(:bath, opening - 1, opening) }
  expect ghost.moves.map(move => Int(move.opening)) == [0, 40]
}

test "a lesson in which nothing was played leaves the ghost resting" {
  var ghost = Ghost([])
  ghost.begin_lesson()
  ghost.watch(:bath, 0, 0)
  ghost.end_lesson()
  expect ghost.mode == :resting and ghost.moves.is_empty()
}

type Wait = Int where 0 <= it <= 3
data Turn { wait: Wait, tap: Tap, opening: Opening, is_snap: Bool }

test "the ghost's lap opens the taps just as the player's did" (turns: List<Turn>) {
  var ghost = Ghost([]), room = Bathroom(Pipework {}, [0, 0, 18, 18, 0, 0])
  var taught = List<List<Int>>()
  ghost.begin_lesson()
  for turn in [Turn { wait: 0, tap: :bath, opening: 9, is_snap: false }]
      + turns[..min(turns.size, 20)] {
    for _ in 0..turn.wait {
      _ = ghost.advance()
      taught.push(room.openings.map(it => Int(it)))
    }

    opening = if turn.is_snap { 0 } else { turn.opening }
    ghost.watch(turn.tap, room.openings[Int(turn.tap)], opening)
    room.turn(turn.tap, opening)
  }

  _ = run(edit ghost, lap - taught.size)
  for openings in taught + [room.openings.map(it => Int(it))] {
    for move in ghost.advance() { room.make(move) }
    expect room.openings.map(it => Int(it)) == openings
  }
}
