import test_tabs { open_tab, wait }
import ./helpers { NoSound, beats_sent, shut_the_shower }
import ./rules/bathroom { Bathroom }
import ./rules/songbook { pieces }

with test_tabs, Output = NoSound {}

fn last_cue() -> Cue {
  Output.play.calls.last()?.args.cue else panic("there's been no cue")
}

test "the synth is woken by a press, and is told each flow and each bang once" {
  tab = open_tab("/")
  expect Output.wake.calls.is_empty()
  tab.type("Cistern", "100")
  expect last_cue().flows == [0, 0, 188, 106, 0, 731]
  tab.click("Snap Cistern shut")
  expect not Output.wake.calls.is_empty() and last_cue().flows == [0, 0, 199, 196, 0, 0]

  wait(450ms)
  beats = beats_sent().filter(((_, beat)) => beat.bangs.size > 0)
  expect beats.map(((_, beat)) => beat.bangs[0].struck) == [:snapped_tap, :bend]
  expect (beats[1].0 - beats[0].0).is_near(250.0, 0.001)
}

test "the sound follows the volume, and stops while it's muted or the tab is hidden" {
  tab = open_tab("/")
  tab.type("Volume", "50")
  expect last_cue().volume == 0.25
  tab.click("Mute")
  expect last_cue().volume == 0.0
  tab.type("Volume", "100")
  expect last_cue().volume == 1.0
  tab.hide()
  expect last_cue().volume == 0.0
  tab.show()
  expect last_cue().volume == 1.0
}

test "the synth is sent every bang and yelp of a tune, each on its own tick" {
  piece = pieces[2]
  tab = open_tab("/")
  tab.set_frame_rate(20)
  tab.click(piece.title)
  wait(5s)
  sent = beats_sent()

  var model = Bathroom(piece.tune.pipework, piece.tune.openings)
  beats = List.filled_by(36, step => {
    model.make_all(piece.tune.moves.filter(move => move.step == step))
    model.tick()
  })

  expect beats.count(beat => beat.yelp is not none) > 1
  expect beats.count(beat => beat.bangs.size > 0) > 5
  expect sent[..beats.size].map(((_, beat)) => beat) == beats

  // There are four ticks to each of the tune's 116 beats a minute.
  for i in 1..beats.size { expect (sent[i].0 - sent[i - 1].0).is_near(129.31, 0.01) }
}

// When the bidet's dead end first bangs, in ticks after the bucket's snap, and how hard.
fn bidet_bang(length: Str, cushion: Str) -> (Int, Int)? {
  tab = open_tab("/")
  tab.type("Length", length)
  tab.click(cushion)
  shut_the_shower(tab)
  earlier = beats_sent().size
  tab.type("Bucket", "50")
  tab.click("Snap Bucket shut")
  wait(1600ms)
  beats = beats_sent()[earlier..]
  for tick, (_, beat) in beats {
    if beat.bangs.first_where(it => it.fitting == :bidet) is some(bang) {
      return (tick, bang.strength)
    }
  }

  none
}

test "the player's length and cushion decide when an echo is heard, and how hard" {
  (length, cushion, expected) = each(("4", "Bare", (8, 8333)), ("7", "Sock", (11, 5050)))
  expect bidet_bang(length, cushion) == expected
}
