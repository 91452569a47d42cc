import test_tabs { open_tab, wait }
import ./helpers { NoSound }

with test_tabs, Output = NoSound {}

fn last_cue() -> Cue {
  Output.play.calls.last()?.args.cue else panic("there's been no cue")
}

test "the synth is woken by a press, and is told each flow and each bang once" {
  tab = open_tab("/")
  expect Output.wake.calls.is_empty()
  tab.type("Cistern", "100")
  expect last_cue().flows == [0, 0, 188, 106, 0, 731]
  tab.click("Snap Cistern shut")
  expect not Output.wake.calls.is_empty() and last_cue().flows == [0, 0, 199, 196, 0, 0]

  wait(450ms)
  beats = Output.play.calls
    .flat_map(call => call.args.cue.beats)
    .filter(((_, beat)) => beat.bangs.size > 0)
  expect beats.map(((_, beat)) => beat.bangs[0].struck) == [:snapped_tap, :bend]
  expect (beats[1].0 - beats[0].0).is_near(250.0, 0.001)
}

test "the sound follows the volume, and stops while it's muted or the tab is hidden" {
  tab = open_tab("/")
  tab.type("Volume", "50")
  expect last_cue().volume == 0.25
  tab.click("Mute")
  expect last_cue().volume == 0.0
  tab.type("Volume", "100")
  expect last_cue().volume == 1.0
  tab.hide()
  expect last_cue().volume == 0.0
  tab.show()
  expect last_cue().volume == 1.0
}
