expect note_name(69.0) == "A4" and note_name(59.6) == "C4" and note_name(59.4) == "B3"
expect hertz(69.0) == 440.0 and hertz(57.0) == 220.0

fn pitch_of(tap: Tap, flow: Flow) -> F64 { song(tap, flow)?.pitch else panic("it isn't singing") }

test "more flow always gives a higher note, and never a silent one" {
  for tap in Tap.all {
    for flow in tap.low..tap.high {
      expect pitch_of(tap, flow) < pitch_of(tap, flow + 1)
      expect 0.5 < (song(tap, flow)?.loudness else 0.0) <= 1.0
    }
  }
}

fn notes_of(pipework: Pipework, tap: Tap) -> Text {
  names = List.filled_by(notes_per_tap, note => {
    var openings: Openings = [0; 6]
    openings[Int(tap)] = opening_for_note(pipework, openings, tap, note)
    note_name(pitch_of(tap, Flows(pipework, openings).out_of(tap)))
  })

  names.join(" ")
}

test "each tap can sing an octave of the scale, however long the pipes are" {
  for pipework in [Pipework {}, Pipework { lengths: [1; 20] }, Pipework { lengths: [8; 20] }] {
    expect notes_of(pipework, :bath) == "A2 C3 D3 E3 G3 A3"
    expect notes_of(pipework, :cistern) == "E3 G3 A3 C4 D4 E4"
    expect notes_of(pipework, :bucket) == "C4 D4 E4 G4 A4 C5"
    expect notes_of(pipework, :hot_shower) == "E4 G4 A4 C5 D5 E5"
    expect notes_of(pipework, :cold_shower) == "A4 C5 D5 E5 G5 A5"
    expect notes_of(pipework, :basin) == "E5 G5 A5 C6 D6 E6"
  }
}

test "a tap that's wide open by itself is past singing" {
  for tap in Tap.all {
    var openings: Openings = [0; 6]
    openings[Int(tap)] = 100
    expect Flows(Pipework { lengths: [8; 20] }, openings).out_of(tap) > tap.high
  }
}
