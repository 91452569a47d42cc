import ./ghost { Move }
import ./helpers { Scribble, moves_from, perform, play_tick }
import ./plumbing { Pipework, resting_openings }
import ./songbook { pieces }

fn runs_of(score: Score, tap: Tap) -> List<Text> {
  score.runs(tap).map(run => "{run.stretch.first + 1}-{run.stretch.last + 1} {run.sound.word()}")
}

test "a score has a tune's notes and knocks" {
  score = Score(pieces[0].tune)
  expect runs_of(score, :bath) == ["1-8 A2", "17-24 C3", "33-40 D3", "49-52 E3", "53-56 C3"]
  expect score.knocks(:bath) == [8, 24, 40, 56]
  expect runs_of(score, :hot_shower) == ["1-64 dribbling"] and runs_of(score, :cistern) == []
}

test "a note that's held over the end of the lap is there at its start" {
  score = Score(Tune {
    moves: [
      Move { step: 60, tap: :bucket, opening: 48 },
      Move { step: 2, tap: :bucket, opening: 100 },
      Move { step: 3, tap: :bucket, opening: 0 },
    ],
  })

  expect runs_of(score, :bucket) == ["1-2 G4", "3-3 gushing", "61-64 G4"]
}

test "every lap is played as the score has it" (
  pipework: Pipework,
  standing: Openings,
  scribbles: List<Scribble>,
) {
  tune = Tune { pipework, openings: standing, moves: moves_from(scribbles) }
  ticks = Score(tune).ticks
  expect perform(tune, 3).map(it => it.tick) == ticks + ticks + ticks
}

test "from rest, the first lap snaps as hard as the next, wherever the taps were left" (
  pipework: Pipework,
  standing: Openings,
  scribbles: [Scribble; 12],
  muted: Tap?,
  ticks_in: u8,
  is_by_record: Bool,
) {
  var room = Bathroom(pipework, standing), ghost = Ghost(moves_from(scribbles))
  if muted is some(tap) { ghost.toggle_mute(tap) }
  for _ in 0..ticks_in % 4 { _ = play_tick(edit ghost, edit room) }
  if is_by_record { ghost.wait_to_record() } else { ghost.play() }
  heard = List.filled_by(2 * lap, _ => { (play_tick(edit ghost, edit room).snaps, room.openings) })

  expect heard[..lap] == heard[lap..]
  if muted is some(tap) { expect room.openings[Int(tap)] == standing[Int(tap)] }
}

test "parts that are replaced in the middle of a lap are played from the next tick" (
  scribbles: List<Scribble>,
  others: List<Scribble>,
  ticks_in: u8,
) {
  var room = Bathroom(Pipework {}, resting_openings), ghost = Ghost(moves_from(scribbles))
  if ghost.moves.is_empty() { return }
  ghost.play()
  start = lap + 61 + Int(ticks_in % 8)
  for _ in 0..start { _ = play_tick(edit ghost, edit room) }

  for tap in ghost.replace_moves(moves_from(others)) {
    room.ease(tap, resting_openings[Int(tap)])
    room.settle()
  }

  score = Score(Tune { moves: ghost.moves })
  for at in start..start + lap {
    expect play_tick(edit ghost, edit room).tick == score.ticks[at % lap]
  }
}

test "a muted part is left out from the next tick, and comes back as promptly" (
  scribbles: [Scribble; 12],
  tap: Tap,
  ticks_in: u8,
) {
  moves = moves_from(scribbles)
  var room = Bathroom(Pipework {}, resting_openings), ghost = Ghost(moves)
  ghost.play()
  start = lap + 61 + Int(ticks_in % 8)
  for _ in 0..start { _ = play_tick(edit ghost, edit room) }

  room.ease(tap, resting_openings[Int(tap)])
  room.settle()
  for heard in [moves.filter(move => move.tap != tap), moves] {
    ghost.toggle_mute(tap)
    ticks = Score(Tune { moves: heard }).ticks
    for at in start..start + lap {
      expect play_tick(edit ghost, edit room).tick == ticks[at % lap]
    }
  }
}
