import ./helpers { Scribble, moves_from, perform }
import ./plumbing { Openings, Pipe }
import ./score { Tick }
import ./songbook { pieces }

// Ticks are counted from 1 here, as on the roll.
fn change(edit tune: Tune, tap: Tap, first: Int, last: Int, what: Change) {
  stretch = Stretch { first: first - 1, last: last - 1 }
  tune.moves = Edit { tap, stretch, change: what }.moves_for(tune)
}

fn second_lap(tune: Tune) -> List<Tick> { perform(tune, 2)[lap..].map(it => it.tick) }

fn played(tune: Tune, tap: Tap, first: Int, last: Int) -> Text {
  ticks = second_lap(tune)[first - 1..last]
  ticks.map(tick => "{tick.openings[Int(tap)]} {tick.sound(tap).word()}").join(", ")
}

// Each snap of the first two laps, as its tick, its tap's pipe and its strength.
fn snaps(tune: Tune) -> List<(Int, Pipe, Int)> {
  var heard = List<(Int, Pipe, Int)>()
  for at, performed in perform(tune, 2) {
    for bang in performed.snaps { heard.push((at + 1, bang.fitting, bang.strength)) }
  }

  heard
}

test "a note ends without a knock, until one is put there" {
  var tune = Tune {}
  change(edit tune, :bucket, 5, 8, :write(3))
  expect played(tune, :bucket, 4, 9) == "0 shut, 48 G4, 48 G4, 48 G4, 48 G4, 0 shut"
  expect second_lap(tune)[4].flows.out_of(:bucket) == 357 and snaps(tune) == []
  change(edit tune, :bucket, 9, 9, :put_knock)
  expect snaps(tune) == [(9, :bucket, 35_700), (73, :bucket, 35_700)]
}

test "a note allows for the other parts, and bends them" {
  var tune = Tune {}
  change(edit tune, :bucket, 5, 8, :write(3))
  change(edit tune, :cistern, 7, 12, :write(3))
  expect played(tune, :cistern, 7, 12) == "64 C4, 64 C4, 49 C4, 49 C4, 49 C4, 49 C4"
  expect played(tune, :bucket, 5, 8) == "48 G4, 48 G4, 48 C♯4, 48 C♯4"
  change(edit tune, :bucket, 5, 8, :write(3))
  expect played(tune, :bucket, 5, 8) == "48 G4, 48 G4, 78 G4, 78 G4"
  expect played(tune, :cistern, 7, 8) == "64 A3, 64 A3"
}

test "a knock on a shut tap is heard on the first lap too, and never sings" {
  var tune = Tune {}
  change(edit tune, :cistern, 1, 1, :put_knock)
  expect snaps(tune) == [(1, :cistern, 49_000), (65, :cistern, 49_000)]
  expect second_lap(tune).all(tick => tick.sound(:cistern) == :shut)
  change(edit tune, :cistern, 1, 64, :rub_out)
  expect tune.moves.is_empty()
}

test "a note that's short of water is wide open" {
  var tune = Tune { openings: [0, 0, 18, 18, 0, 100] }
  change(edit tune, :bucket, 1, 4, :write(5))
  expect played(tune, :bucket, 4, 5) == "100 G4, 0 shut"
}

test "a recorded knock outlasts the note that it ended" {
  var tune = pieces[0].tune
  change(edit tune, :bucket, 19, 20, :write(4))
  change(edit tune, :bucket, 57, 60, :rub_out)
  ticks = second_lap(tune)
  expect ticks[16..22].map(tick => Int(tick.openings[4])) == [50, 50, 59, 59, 50, 50]
  expect played(tune, :bucket, 57, 60) == "0 shut, 0 shut, 0 shut, 0 shut"
  expect ticks[60].snapped == [:bucket]
}

test "a knock that's put on and taken off leaves the tune as it was" {
  var tune = pieces[0].tune
  (tap, tick) = (each(Tap.basin, Tap.bucket, Tap.cistern), each(1, 15, 30))
  change(edit tune, tap, tick, tick, :put_knock)
  expect second_lap(tune)[tick - 1].snapped == [tap]
  change(edit tune, tap, tick, tick, :take_knock)
  expect tune == pieces[0].tune
}

test "taking off a knock that was a part's only move leaves its openings" {
  var tune = Tune { moves: [Move { step: 62, tap: :basin, opening: 7, manner: :knock }] }
  change(edit tune, :basin, 63, 63, :take_knock)
  expect second_lap(tune).all(tick => tick.openings[0] == 7) and snaps(tune) == []
}

fn basin_shut_from(opening: Opening) -> List<Move> {
  [Move { step: 0, tap: :basin, opening }, Move { step: 8, tap: :basin, opening: 0 }]
}

test "another tap's faint snap still knocks when a note steals its water" {
  var tune = Tune { moves: basin_shut_from(13) }
  expect snaps(tune).map(snap => snap.0) == [9, 73]
  change(edit tune, :bath, 1, 16, :write(5))
  expect second_lap(tune)[7].flows.out_of(:basin) < 100
  expect snaps(tune).map(snap => snap.0) == [9, 73]
}

test "another tap that was eased shut stays silent when it's given more water" {
  var tune = Tune { moves: basin_shut_from(13) + [Move { step: 0, tap: :bath, opening: 100 }] }
  expect snaps(tune) == []
  change(edit tune, :bath, 1, 64, :rub_out)
  expect second_lap(tune)[7].flows.out_of(:basin) >= 100 and snaps(tune) == []
}

test "another tap's snap is as hard while the water's the same" {
  var tune = Tune {
    moves: [
      Move { step: 0, tap: :hot_shower, opening: 18, manner: :preset },
      Move { step: 0, tap: :hot_shower, opening: 0 },
      Move { step: 0, tap: :bath, opening: 0, manner: :preset },
      Move { step: 8, tap: :bath, opening: 100 },
    ],
  }

  change(edit tune, :bath, 1, 10, each(Change.rub_out, Change.put_knock))
  expect snaps(tune).filter(snap => snap.1 == :hot_shower).map(snap => snap.2) == [19_900, 19_900]
}

// A model of an edit: a tap's opening and knock on one tick, from what was really played before it.
fn expected(made: Edit, tune: Tune, tick: Tick, step: Int, tap: Tap) -> (Int, Bool) {
  rest = resting_openings[Int(tap)]
  is_new = tap == made.tap and tune.moves.all(move => move.tap != tap)
  (opening, knocks) = (if is_new { rest } else { tick.openings[Int(tap)] }, tick.snapped.has(tap))
  if tap != made.tap or step < made.stretch.first or step > made.stretch.last {
    return (opening, knocks)
  }

  match made.change {
    :write(note) => (opening_for_note(tune.pipework, tick.openings, tap, note), knocks)
    :put_knock => (opening, true)
    :take_knock => (opening, false)
    :rub_out => (rest, false)
  }
}

fn expect_exact(edit tune: Tune, made: Edit) {
  (earlier, before) = (copy tune, second_lap(tune))
  tune.moves = made.moves_for(tune)

  // The page puts the edited tap at rest, if the ghost isn't playing it.
  tune.openings[Int(made.tap)] = resting_openings[Int(made.tap)]
  var is_changed = false
  for step, tick in second_lap(tune) {
    for tap in Tap.all {
      now = (Int(tick.openings[Int(tap)]), tick.snapped.has(tap))
      expect now == expected(made, earlier, before[step], step, tap)
      if now != (before[step].openings[Int(tap)], before[step].snapped.has(tap)) {
        is_changed = true
      }
    }
  }

  has_part = tune.moves.any(move => move.tap == made.tap)
  if has_part and not is_changed and earlier.moves.any(move => move.tap == made.tap) {
    expect tune.moves == earlier.moves
  }
}

// An edit near the end or the start of the lap, where the scribbles are.
data Touch { tap: Tap, one: u8, other: u8, change: Change }

fn Touch.to_edit(self) -> Edit {
  (one, other) = ((Int(@one % 7) + 62) % lap, (Int(@other % 7) + 62) % lap)
  Edit { tap: @tap, stretch: Stretch.between(one, other), change: @change }
}

test "an edit changes only its own tap, on its own ticks" (
  pipework: Pipework,
  openings: Openings,
  scribbles: [Scribble; 16],
  touches: [Touch; 3],
) {
  set_time_limit(120s)
  var tune = Tune { pipework, openings, moves: moves_from(scribbles) }
  for move in tune.moves {
    tune.openings[Int(move.tap)] = resting_openings[Int(move.tap)]
  }

  for touch in touches { expect_exact(edit tune, touch.to_edit()) }
}

test "so does an edit of a built-in tune" (piece: u8, edits: [Edit; 2]) {
  set_time_limit(120s)
  var tune = Tune { ..pieces[piece % 4].tune, openings: resting_openings }
  for made in edits { expect_exact(edit tune, made) }
}

test "a written tune's first lap is like the rest" (touches: [Touch; 4]) {
  set_time_limit(120s)
  var tune = Tune {}
  for touch in touches { tune.moves = touch.to_edit().moves_for(tune) }
  ticks = perform(tune, 2).map(it => it.tick)
  expect ticks[..lap] == ticks[lap..]
}
