import ./bathroom { Bathroom }
import ./helpers { play_tick }
import ./plumbing { Openings, Pipe, Pipework }
import ./tune { Tune }
import ./tune_code { decode, encode }

fn run(edit ghost: Ghost, ticks: Int) -> List<(Int, Tap, Int)> {
  made = List.filled_by(ticks, _ => ghost.advance()).flat_map(moves => moves)
  made.map(move => (Int(move.step), move.tap, Int(move.opening)))
}

test "a recording starts at the first move, lasts one lap, and is then repeated" {
  var ghost = Ghost([])
  ghost.wait_to_record()
  expect run(edit ghost, 100) == [] and ghost.mode == :waiting
  ghost.watch(:bath, 0, 30)
  expect run(edit ghost, 10) == []
  ghost.watch(:bath, 30, 0)
  expect run(edit ghost, lap - 11) == [] and ghost.mode is :recording(_)
  expect run(edit ghost, 1) == [] and ghost.mode == :playing
  for _ in 0..2 {
    expect run(edit ghost, lap) == [(0, :bath, 0), (0, :bath, 30), (10, :bath, 0)]
  }
}

test "a second recording replaces the parts that it touches, and the others play on" {
  var ghost =
    Ghost([Move { step: 8, tap: :bath, opening: 30 }, Move { step: 9, tap: :basin, opening: 20 }])
  ghost.wait_to_record()
  _ = run(edit ghost, 5)
  ghost.watch(:bath, 0, 44)
  expect run(edit ghost, lap) == [(9, :basin, 20)]
  expect run(edit ghost, lap) == [(5, :bath, 0), (5, :bath, 44), (9, :basin, 20)]
}

test "a drag leaves one move for each tick" {
  var ghost = Ghost([])
  ghost.wait_to_record()
  for opening in 1..=40 { ghost.watch(:bath, opening - 1, opening) }
  expect ghost.moves.map(move => Int(move.opening)) == [0, 40]
}

test "a recording in which nothing was played leaves the ghost resting" {
  var ghost = Ghost([])
  ghost.wait_to_record()
  ghost.watch(:bath, 0, 0)
  ghost.end_recording()
  expect ghost.mode == :resting and ghost.moves.is_empty()
}

type Wait = Int where 0 <= it <= 3
data Turn { wait: Wait, tap: Tap, opening: Opening, is_snap: Bool }

test "the ghost's lap opens the taps just as the player's did" (turns: List<Turn>) {
  var ghost = Ghost([]), room = Bathroom(Pipework {}, [0, 0, 18, 18, 0, 0])
  var recorded = List<List<Int>>()
  ghost.wait_to_record()
  for turn in [Turn { wait: 0, tap: :bath, opening: 9, is_snap: false }]
      + turns[..min(turns.size, 20)] {
    for _ in 0..turn.wait {
      _ = ghost.advance()
      recorded.push(room.openings.map(it => Int(it)))
    }

    opening = if turn.is_snap { 0 } else { turn.opening }
    ghost.watch(turn.tap, room.openings[Int(turn.tap)], opening)
    room.turn(turn.tap, opening)
  }

  _ = run(edit ghost, lap - recorded.size)
  for openings in recorded + [room.openings.map(it => Int(it))] {
    _ = play_tick(edit ghost, edit room)
    expect room.openings.map(it => Int(it)) == openings
  }
}

// A flick takes a tap through a trickle on its way to shut.
type Gesture = turn_to(Opening) | snap | flick | pause

fn openings_in(gesture: Gesture) -> List<Opening> {
  match gesture {
    :turn_to(opening) => [opening]
    :snap => [0]
    :flick => [2, 0]
    :pause => []
  }
}

// The snaps that are heard on one tick, each with its tap's pipe and its strength.
type Snaps = List<(Pipe, Int)>

fn snaps_on_tick(edit ghost: Ghost, edit room: Bathroom) -> Snaps {
  play_tick(edit ghost, edit room).snaps.map(bang => (bang.fitting, Int(bang.strength)))
}

fn snaps_in_lap(edit ghost: Ghost, edit room: Bathroom) -> List<Snaps> {
  List.filled_by(lap, _ => snaps_on_tick(edit ghost, edit room))
}

// Records these gestures, and returns what the player hears on each tick of that lap.
fn record(
  edit ghost: Ghost,
  edit room: Bathroom,
  gestures: [(Tap, Gesture)],
  is_finished_early: Bool = false,
) -> List<Snaps> {
  var recorded = List<Snaps>()
  ghost.wait_to_record()
  room.settle()
  for (tap, gesture) in gestures {
    if gesture == :pause and ghost.mode != :waiting {
      recorded.push(snaps_on_tick(edit ghost, edit room))
    }

    for opening in openings_in(gesture) {
      ghost.watch(tap, room.openings[Int(tap)], opening)
      room.turn(tap, opening)
    }
  }

  if is_finished_early { ghost.end_recording() }
  while recorded.size < lap { recorded.push(snaps_on_tick(edit ghost, edit room)) }
  recorded
}

test "the ghost's part for a tap knocks just when the player's did, and as hard" (
  tap: Tap,
  found: Opening,
  is_second_take: Bool,
  gestures: List<Gesture>,
) {
  var ghost = Ghost(if is_second_take { [Move { step: 40, tap, opening: 70 }] } else { [] })
  var room = Bathroom(Pipework {}, [0, 0, 18, 18, 0, 0])
  room.turn(tap, found)
  _ = room.tick()

  // The last turn is there so that every recording has one.
  played = gestures[..min(gestures.size, 20)] + [:turn_to(9), :turn_to(10)]
  recorded = record(edit ghost, edit room, played.map(gesture => (tap, gesture)))
  expect snaps_in_lap(edit ghost, edit room) == recorded
}

type GestureCount = Int where 0 <= it <= 24

test "a recording on any taps knocks just as the player did, on every lap and once it's saved" (
  pipework: Pipework,
  found: Openings,
  just_before: List<(Tap, Opening)>,
  gestures: [(Tap, Gesture); 24],
  count: GestureCount,
  is_finished_early: Bool,
) {
  var ghost = Ghost([]), room = Bathroom(pipework, found)
  _ = room.tick()

  // These come within a tick of Record. They shut nothing, since that knock wouldn't be recorded.
  for (tap, opening) in just_before { room.turn(tap, max(opening, 1)) }
  recorded = record(edit ghost, edit room, gestures[..count], is_finished_early)
  for _ in 0..2 { expect snaps_in_lap(edit ghost, edit room) == recorded }

  var openings = room.openings
  for move in ghost.moves { openings[Int(move.tap)] = resting_openings[Int(move.tap)] }
  saved = decode(encode(Tune { pipework, openings, moves: ghost.moves })) else panic("it's a code")
  (ghost, room) = (Ghost(saved.moves), Bathroom(saved.pipework, saved.openings))
  ghost.play()
  for _ in 0..2 { expect snaps_in_lap(edit ghost, edit room) == recorded }
}

test "a snap in the middle of another tap's drag is played back as hard" {
  var ghost = Ghost([]), room = Bathroom(Pipework {}, resting_openings)
  recorded = record(edit ghost, edit room, [
    (:bath, :turn_to(1)), (:basin, :turn_to(50)), (:basin, :snap), (:bath, :turn_to(100)),
  ])
  expect recorded[0].size == 1 and snaps_in_lap(edit ghost, edit room) == recorded
}

test "the ghost doesn't make a recording's last moves again as it's finished" {
  var ghost = Ghost([]), room = Bathroom(Pipework {}, resting_openings)
  gestures: List<(Tap, Gesture)> = [
    (:bath, :turn_to(1)), (:bath, :pause), (:bath, :snap), (:bath, :turn_to(50)),
  ]
  recorded = record(edit ghost, edit room, gestures, is_finished_early: true)
  expect recorded.all(snaps => snaps.is_empty())
}
