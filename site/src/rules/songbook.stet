// The tunes that the ghost knows by heart. A tap's part has a mark for each half beat:
//   1 to 6  sings that note              -  keeps it in tune as the other taps steal
//   .       leaves the tap alone         W  throws it wide open
//   x       snaps it shut                _  shuts it without a knock
import ./ghost { Move, Tempo, lap }
import ./plumbing { Cushion, Length, Opening, Openings, Pipe, Pipework, Tap, resting_openings }
import ./song { opening_for_note }
import ./tune { Tune }

pub data Piece { key title: Text, tune: Tune }

pub const pieces: List<Piece> = [
  Piece { title: "Rising Damp", tune: rising_damp() },
  Piece { title: "Water Hammer", tune: water_hammer() },
  Piece { title: "Who Flushed?", tune: who_flushed() },
  Piece { title: "Three A.M.", tune: three_in_the_morning() },
]

fn rising_damp() -> Tune {
  arrange(108, refit([(:hot_run, 2, :sock), (:bath, 3, :bare)]), [
    (:bucket, "5--45-6- 4--34-5- 2--12-3- 4-3-1-x."),
    (:bath, "1---x... 2---x... 3---x... 4-2-x..."),
    (:basin, "......3_ ......2_ ......3_ ........"),
  ])
}

fn water_hammer() -> Tune {
  pipework =
    refit([(:ceiling, 4, :towel), (:cistern, 3, :bare), (:bucket, 1, :sock), (:bidet, 6, :bare)])
  arrange(132, pipework, [
    (:cistern, "x......3 x......3 x......3 x..5x..2"),
    (:bath, "...1x... ...1x... ...2x... ......4x"),
    (:bucket, "........ .5_4_... ........ 65_....."),
  ])
}

fn who_flushed() -> Tune {
  arrange(116, refit([(:cistern_arm, 4, :sock), (:hot_link, 4, :sock)]), [
    (:hot_shower, "4-...... 4-...... 6-...... 5-4-3-.."),
    (:cold_shower, "4-...... 5-...... 6-...... 5-4-2-.."),
    (:cistern, "...W..x. ........ ..W.x.Wx ........"),
    (:bath, "........ ...W..x. ........ ......1x"),
  ])
}

fn three_in_the_morning() -> Tune {
  pipework =
    refit([(:bidet, 8, :bare), (:bucket, 6, :bare), (:radiator, 7, :bare), (:cistern, 6, :bare)])
  arrange(72, pipework, [
    (:basin, "3---2-1- --_..... 3---4-3- 2-1---_."),
    (:cistern, "3------- 4------- 5-----x. ..1---_."),
    (:bucket, "........ ..3-4-x. ........ ........"),
  ])
}

fn refit(changes: [(Pipe, Length, Cushion)]) -> Pipework {
  var pipework = Pipework {}
  for (pipe, length, cushion) in changes {
    pipework.lengths[Int(pipe)] = length
    pipework.cushions[Int(pipe)] = cushion
  }

  pipework
}

fn arrange(tempo: Tempo, pipework: Pipework, parts: [(Tap, Str)]) -> Tune {
  var openings = resting_openings, moves = List<Move>()
  for step in 0..lap by 2 {
    marks = parts.map(((tap, part)) => (tap, mark_at(part.replace(" ", ""), step / 2)))
    before = copy openings

    // Each tap that's tuned steals from the rest, so they take a few rounds to settle.
    for _ in 0..3 {
      for (tap, mark) in marks {
        openings[Int(tap)] = opening_for(mark, tap, pipework, openings)
      }
    }

    for (tap, mark) in marks {
      opening = openings[Int(tap)]
      if opening != before[Int(tap)] or mark == 'x' {
        moves.push(Move { step, tap, opening, manner: if mark == '_' { :preset } else { :turn } })
      }
    }
  }

  Tune { tempo, pipework, moves }
}

// A dash stands for the note that it's holding.
fn mark_at(part: Str, at: Int) -> u8 {
  if part[at] == '-' { mark_at(part, at - 1) } else { part[at] }
}

fn opening_for(mark: u8, tap: Tap, pipework: Pipework, openings: Openings) -> Opening {
  match mark {
    '1'..='6' => opening_for_note(pipework, openings, tap, mark - '1')
    '.' => openings[Int(tap)]
    'W' => 100
    'x' | '_' => 0
    else => panic("a part has an unknown mark")
  }
}
