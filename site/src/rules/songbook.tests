import ./bathroom { Bathroom, Beat }
import ./ghost { Ghost }
import ./song { note_name, song }

// What's heard on each tick of a tune's second lap, with each tap's note.
fn perform(tune: Tune) -> List<(Beat, List<Text>)> {
  var room = Bathroom(tune.pipework, tune.openings), ghost = Ghost(tune.moves)
  ghost.play()
  heard = List.filled_by(2 * lap, _ => {
    room.make_all(ghost.advance())
    notes =
      Tap.all.map(tap => song(tap, room.flows().out_of(tap)).map(it => note_name(it.pitch)) else "")
    (room.tick(), notes)
  })

  heard[lap..]
}

test "every piece sings, knocks and makes the bather yelp" {
  for piece in pieces {
    heard = perform(piece.tune)
    expect heard.any(((_, notes)) => notes.any(note => note != ""))
    expect heard.any(((beat, _)) => beat.bangs.size > 0)
    expect heard.any(((beat, _)) => beat.yelp is not none)
  }
}

test "a melody stays in tune while the bass comes and goes" {
  heard = perform(rising_damp())
  melody = List.filled_by(16, i => heard[2 * i].1[Int(Tap.bucket)])
  expect melody.join(" ") == "A4 A4 A4 G4 A4 A4 C5 C5 G4 G4 G4 E4 G4 G4 A4 A4"
}
