// How the rules' tests play the ghost. They check `Score.new` against this, so the two stay apart.
import ./bathroom { Bang, Bathroom, Beat }
import ./ghost { Ghost, Manner, Move, lap }
import ./plumbing { Opening, Tap }
import ./score { Tick }
import ./tune { Tune }

// One tick as it was really played. `snaps` are those of the beat's bangs that are a snap's own.
pub data Performed { tick: Tick, beat: Beat, snaps: List<Bang> }

// Plays one tick, as the page does.
pub fn play_tick(edit ghost: Ghost, edit room: Bathroom) -> Performed {
  room.make_all(ghost.catch_up())
  room.make_all(ghost.advance())
  beat = room.tick()
  snaps = beat.bangs.filter(bang => bang.struck == :snapped_tap)
  snapped = Tap.all.filter(tap => snaps.any(bang => bang.fitting == tap.pipe))
  Performed { tick: Tick { openings: room.openings, flows: room.flows(), snapped }, beat, snaps }
}

// A tune's first laps from Play, by a ghost that's left alone.
pub fn perform(tune: Tune, laps: Int) -> List<Performed> {
  var room = Bathroom(tune.pipework, tune.openings), ghost = Ghost(tune.moves)
  ghost.play()
  List.filled_by(laps * lap, _ => play_tick(edit ghost, edit room))
}

// The steps and openings are few, so that moves often meet, and snaps are often borderline.
pub data Scribble { step: u8, tap: Tap, opening: u8, manner: ghost.Manner }

pub fn moves_from(scribbles: [Scribble]) -> List<Move> {
  openings: [Opening] = [0, 0, 0, 7, 12, 14, 18, 45, 100]
  scribbles.map(it => Move {
    step: (Int(it.step % 6) + 62) % lap,
    tap: it.tap,
    opening: openings[it.opening % 9],
    manner: it.manner,
  })
}
