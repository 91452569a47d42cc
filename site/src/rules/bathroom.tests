fn with_cistern_running() -> Bathroom {
  var room = Bathroom(Pipework {}, [0; 6])
  room.turn(:cistern, 50)
  _ = room.tick()
  room
}

fn bangs_of(edit room: Bathroom) -> List<(Struck, Pipe, Int)> {
  room.tick().bangs.map(bang => (bang.struck, bang.fitting, Int(bang.strength)))
}

test "a snap bangs at the tap, then at the bend, and then comes back" {
  var room = with_cistern_running()
  room.turn(:cistern, 0)

  // The flow was 552, and the pipe is 2 ticks long.
  expect bangs_of(edit room) == [(:snapped_tap, :cistern, 55_200)]
  expect bangs_of(edit room) == []
  expect bangs_of(edit room) == [(:bend, :cistern_arm, 54_648)]
  expect bangs_of(edit room) == []
  expect bangs_of(edit room).has((:shut_tap, :cistern, 3245))
}

test "a tap that's eased shut makes no knock" {
  var room = with_cistern_running()
  for opening in reverse 0..50 {
    room.turn(:cistern, opening)
    expect bangs_of(edit room) == []
  }

  expect room.knocks.is_quiet()
}

test "a flick that takes several turns within one tick is a snap" {
  var room = with_cistern_running()
  for opening in reverse 0..50 { room.turn(:cistern, opening) }
  expect bangs_of(edit room) == [(:snapped_tap, :cistern, 55_200)]
}

test "a tap that's opened and snapped within one tick still knocks, and only once" {
  var room = Bathroom(Pipework {}, [0; 6])
  for _ in 0..3 {
    room.turn(:cistern, 50)
    room.turn(:cistern, 0)
  }

  expect bangs_of(edit room) == [(:snapped_tap, :cistern, 55_200)]
  room.turn(:cistern, 0)
  expect bangs_of(edit room) == []
}

test "the cistern scalds the bather, and the bath freezes them" {
  for (tap, words) in [(Tap.cistern, "YEEOW!"), (Tap.bath, "EEEK!")] {
    var room = Bathroom(Pipework {}, [0, 0, 18, 18, 0, 0])
    expect room.tick().yelp is none
    room.turn(tap, 100)
    expect room.tick().yelp?.cry.words == words
  }
}

test "a bang takes its tone from the pipe that the pulse came by" {
  var room = with_cistern_running()
  room.pipework.lengths[Int(Pipe.cistern)] = 1
  room.pipework.cushions[Int(Pipe.cistern)] = :sock
  room.turn(:cistern, 0)
  _ = room.tick()
  expect room.tick().bangs.map(bang => (bang.struck, Int(bang.length), bang.cushion))
    == [(:bend, 1, :sock)]
}

test "a snap reaches the dead end after the lengths of the pipes between them" {
  var room = Bathroom(Pipework {}, [0, 0, 0, 0, 50, 0])
  room.turn(:bucket, 0)

  // The bucket's pipe, the bidet's arm and its pipe are 2, 2 and 4 ticks long.
  heard = List.filled_by(10, _ => room.tick().bangs)
  expect heard.find_where(bangs => bangs.any(bang => bang.struck == :dead_end)) == 8
}
