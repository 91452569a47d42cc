import ./plumbing { resting_openings }

fn with_cistern_running() -> Bathroom {
  var room = Bathroom(Pipework {}, [0; 6])
  room.turn(:cistern, 50)
  _ = room.tick()
  room
}

fn bangs_of(edit room: Bathroom) -> List<(Struck, Pipe, Int)> {
  room.tick().bangs.map(bang => (bang.struck, bang.fitting, Int(bang.strength)))
}

test "a snap bangs at the tap, then at the bend, and then comes back" {
  var room = with_cistern_running()
  room.turn(:cistern, 0)

  // The flow was 552, and the pipe is 2 ticks long.
  expect bangs_of(edit room) == [(:snapped_tap, :cistern, 55_200)]
  expect bangs_of(edit room) == []
  expect bangs_of(edit room) == [(:bend, :cistern_arm, 54_648)]
  expect bangs_of(edit room) == []
  expect bangs_of(edit room).has((:shut_tap, :cistern, 3245))
}

test "a tap that's eased shut makes no knock" {
  var room = with_cistern_running()
  for opening in reverse 0..50 {
    room.turn(:cistern, opening)
    expect bangs_of(edit room) == []
  }

  expect room.knocks.is_quiet()
}

test "a flick that takes several turns within one tick is a snap" {
  var room = with_cistern_running()
  for opening in reverse 0..50 { room.turn(:cistern, opening) }
  expect bangs_of(edit room) == [(:snapped_tap, :cistern, 55_200)]
}

test "a tap that's opened and snapped within one tick still knocks, and only once" {
  var room = Bathroom(Pipework {}, [0; 6])
  for _ in 0..3 {
    room.turn(:cistern, 50)
    room.turn(:cistern, 0)
  }

  expect bangs_of(edit room) == [(:snapped_tap, :cistern, 55_200)]
  room.turn(:cistern, 0)
  expect bangs_of(edit room) == []
}

test "the cistern scalds the bather, and the bath freezes them" {
  for (tap, words) in [(Tap.cistern, "YEEOW!"), (Tap.bath, "EEEK!")] {
    var room = Bathroom(Pipework {}, [0, 0, 18, 18, 0, 0])
    expect room.tick().yelp is none
    room.turn(tap, 100)
    expect room.tick().yelp?.cry.words == words
  }
}

test "a bang takes its tone from the pipe that the pulse came by" {
  var room = with_cistern_running()
  room.pipework.lengths[Int(Pipe.cistern)] = 1
  room.pipework.cushions[Int(Pipe.cistern)] = :sock
  room.turn(:cistern, 0)
  _ = room.tick()
  expect room.tick().bangs.map(bang => (bang.struck, Int(bang.length), bang.cushion))
    == [(:bend, 1, :sock)]
}

test "a snap reaches the dead end after the lengths of the pipes between them" {
  var room = Bathroom(Pipework {}, [0, 0, 0, 0, 50, 0])
  room.turn(:bucket, 0)

  // The bucket's pipe, the bidet's arm and its pipe are 2, 2 and 4 ticks long.
  heard = List.filled_by(10, _ => room.tick().bangs)
  expect heard.find_where(bangs => bangs.any(bang => bang.struck == :dead_end)) == 8
}

// Snaps a tap shut from half open, and gives the tick and the strength of each bang at one fitting.
fn bangs_at(edit room: Bathroom, snapped: Tap, fitting: Pipe, ticks: Int) -> List<(Int, Int)> {
  room.turn(snapped, 50)
  room.turn(snapped, 0)
  var found = List<(Int, Int)>()
  for tick in 0..=ticks {
    for bang in room.tick().bangs {
      if bang.fitting == fitting { found.push((tick, bang.strength)) }
    }
  }

  found
}

test "a dead end bangs with what's left of the snap" {
  // Three pipes keep 99% each, the tee passes 23% and the bend 90%.
  var room = Bathroom(Pipework {}, [0; 6])
  expect bangs_at(edit room, :bucket, :bucket, 0) == [(0, 41_500)]
  room = Bathroom(Pipework {}, [0; 6])
  expect bangs_at(edit room, :bucket, :bidet, 8) == [(8, 8333)]
}

test "the boiler bangs, and the tee before it doesn't" {
  // The flow was 386. Two pipes keep 99% each, and the tee passes 23%.
  var room = Bathroom(Pipework {}, [0; 6])
  expect bangs_at(edit room, :basin, :boiler_feed, 5) == [(5, 8701)]
  room = Bathroom(Pipework {}, [0; 6])
  expect bangs_at(edit room, :basin, :hot_run, 40) == []
}

test "a lengthened pipe delays an echo, and not just a snap" {
  for length in 1..=8 {
    var room = Bathroom(Pipework {}, [0; 6])
    room.pipework.lengths[Int(Pipe.bidet)] = length
    expect bangs_at(edit room, :bucket, :bidet, 4 + length) == [(4 + length, 8333)]
  }
}

test "a tap that's open at all makes no bang, and sends back less than a shut one" {
  // The cistern's own snap comes back to it as 3,245.
  for (opening, bangs, sent_back) in [(0, 1, 2985), (1, 0, 1947), (50, 0, 1135)] {
    var room = with_cistern_running()
    room.turn(:cistern, 0)
    for _ in 0..4 { _ = room.tick() }
    room.turn(:cistern, opening)
    expect room.tick().bangs.count(bang => bang.fitting == :cistern) == bangs
    expect room.knocks.in_pipe(:cistern)
      == [(Pulse { pipe: :cistern, heading: :streetward, strength: sent_back }, 2)]
  }
}

type Act = turn(Tap, Opening) | ease(Tap, Opening) | tick

// The strength of each snap that's heard during these acts, or on the tick after them.
fn snaps_from(openings: Openings, acts: [Act]) -> List<Int> {
  var room = Bathroom(Pipework {}, openings), bangs = List<Bang>()
  for act in acts + [:tick] {
    match act {
      :turn(tap, opening) => room.turn(tap, opening)
      :ease(tap, opening) => room.ease(tap, opening)
      :tick => bangs.append(room.tick().bangs)
    }
  }

  bangs.filter(bang => bang.struck == :snapped_tap).map(bang => Int(bang.strength))
}

// The bath steals a little from the basin, which is left with 1.00 or 0.99 L/min.
const basin_at_a_liter: Openings = [11, 3, 0, 0, 0, 0]
const basin_just_under: Openings = [11, 4, 0, 0, 0, 0]

// The bath passes 8.22 L/min. It would pass 0.17 at 1%.
const bath_wide_open: Openings = [0, 100, 18, 18, 0, 0]

test "exactly a liter a minute is enough for a snap" {
  expect snaps_from(basin_at_a_liter, [:turn(:basin, 0)]) == [10_000]
  expect snaps_from(basin_just_under, [:turn(:basin, 0)]) == []
  expect snaps_from(basin_at_a_liter, [:tick, :turn(:basin, 1), :turn(:basin, 0)]) == [10_000]
  expect snaps_from(basin_just_under, [:tick, :turn(:basin, 1), :turn(:basin, 0)]) == []
}

test "a snap takes the greater of the flow now and the flow on the last tick" {
  expect snaps_from(basin_at_a_liter, [:tick, :turn(:bath, 4), :turn(:basin, 0)]) == [10_000]
  expect snaps_from(basin_just_under, [:tick, :turn(:bath, 3), :turn(:basin, 0)]) == [10_000]
  expect snaps_from(bath_wide_open, [:tick, :turn(:bath, 50), :turn(:bath, 0)]) == [82_200]
}

test "a tap that's all but shut doesn't knock, unless it's shut before the next tick" {
  expect snaps_from(bath_wide_open, [:tick, :turn(:bath, 1)]) == []
  expect snaps_from(bath_wide_open, [:tick, :turn(:bath, 1), :tick, :turn(:bath, 0)]) == []
  expect snaps_from(bath_wide_open, [:tick, :turn(:bath, 1), :turn(:bath, 0)]) == [82_200]
}

test "a flow that comes and goes between two ticks counts only if the tap is shut on it" {
  resting = resting_openings
  expect snaps_from(resting, [:tick, :turn(:bath, 100), :turn(:bath, 0)]) == [82_200]
  expect snaps_from(resting, [:tick, :turn(:bath, 100), :turn(:bath, 1), :turn(:bath, 0)]) == []
}

test "the strongest of a tap's snaps within one tick is the one that's heard" {
  (strong, weak) = ([Act.turn(:bath, 100), :turn(:bath, 0)], [Act.turn(:bath, 20), :turn(:bath, 0)])
  expect snaps_from(resting_openings, strong[..] + weak) == [82_200]
  expect snaps_from(resting_openings, weak[..] + strong) == [82_200]
}

test "easing a tap makes no snap and forgets its flow, but doesn't take back a snap" {
  expect snaps_from(bath_wide_open, [:tick, :ease(:bath, 0), :turn(:bath, 0)]) == []
  expect snaps_from(bath_wide_open, [:tick, :ease(:bath, 1), :turn(:bath, 0)]) == []
  expect snaps_from(bath_wide_open, [:tick, :turn(:bath, 0), :ease(:bath, 0)]) == [82_200]
}

fn knock_on(tap: Tap, opening: Opening) -> Move { Move { step: 0, tap, opening, manner: :knock } }

test "a written knock snaps the flow that there was, and leaves the tap at its new opening" {
  var room = with_cistern_running()
  room.make_all([
    Move { step: 0, tap: :cistern, opening: 0, manner: :preset },
    knock_on(:cistern, 30),
  ])
  expect bangs_of(edit room) == [(:snapped_tap, :cistern, 55_200)]
  expect room.openings == [0, 0, 0, 0, 0, 30]
}

test "an eased move shuts a tap without a knock" {
  var room = with_cistern_running()
  room.make_all([Move { step: 0, tap: :cistern, opening: 0, manner: :ease }])
  expect bangs_of(edit room) == [] and room.openings == [0; 6]
}

test "a written knock on a trickle is flung open first" {
  var room = Bathroom(Pipework {}, [0, 0, 18, 18, 0, each(0, 5)])
  room.make_all([knock_on(:cistern, 0)])
  expect bangs_of(edit room) == [(:snapped_tap, :cistern, 49_000)]
}

fn has_knock(pipework: Pipework, openings: Openings, tap: Tap) -> Bool {
  var room = Bathroom(pipework, openings)
  room.make_all([knock_on(tap, 0)])
  bangs_of(edit room).map(((struck, pipe, _)) => (struck, pipe)) == [(:snapped_tap, tap.pipe)]
}

test "a written knock is always heard" (pipework: Pipework, openings: Openings, tap: Tap) {
  expect has_knock(pipework, openings, tap)
}

test "a written knock is heard with the least water that a tap can have" {
  for tap in Tap.all {
    var openings: Openings = [100; 6]
    openings[Int(tap)] = 0
    expect has_knock(Pipework { lengths: [8; 20] }, openings, tap)
  }
}

test "making bare pipes loose changes no flow, and no knock's tick or strength" (
  pipework: Pipework,
  openings: Openings,
  turns: [(Tap, Opening, Pipe); 12],
) {
  var tight = Bathroom(pipework, openings), loosened = Bathroom(pipework, openings)
  for at in 0..40 {
    if turns.get(at) is some((tap, opening, pipe)) {
      for next in [0, opening] {
        tight.turn(tap, next)
        loosened.turn(tap, next)
      }

      if pipework.cushion(pipe) == :bare { loosened.pipework.cushions[Int(pipe)] = :loose }
    }

    expect bangs_of(edit loosened) == bangs_of(edit tight) and loosened.flows() == tight.flows()
  }
}

test "every echo knows its snap as that was heard, and nothing of one that has died away" (
  pipework: Pipework,
  refitted: Pipework,
  taps: [Tap; 2],
) {
  var room = Bathroom(pipework, [100; 6])
  for tap in taps {
    room.turn(tap, 100)
    room.turn(tap, 0)
    tick = room.ticks
    [bang] = room.tick().bangs[..] else panic("a wide open tap knocks")
    snap = Snap {
      tick,
      pipe: tap.pipe,
      strength: bang.strength,
      length: bang.length,
      cushion: bang.cushion,
    }

    room.pipework = refitted
    while not room.knocks.is_quiet() {
      expect room.tick().bangs.all(echo => echo.source == Source { snap })
    }
  }
}

test "snaps that share a pipe keep their own sources, unless they're in step" {
  var room = Bathroom(Pipework {}, [0; 6]), sources = List<(Int, Int?)>()
  for opening in [50, 10, 0, 0, 10, 0, 0] {
    room.turn(:cistern, opening)
    room.turn(:cistern, 0)
    for bang in room.tick().bangs {
      if bang.struck == :bend and bang.source is some(it) {
        sources.push((it.snap.tick, it.second?.tick))
      }
    }
  }

  // The first snap clangs again on its way back from the tee. Another of its echoes leaves the tap
  // just as the third snap does.
  expect sources == [(0, none), (1, none), (0, none), (0, 4)]
}
