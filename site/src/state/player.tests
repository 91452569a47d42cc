import test_tabs { BrowserTab, css, open_tab, wait }
import ../helpers { NoSound, marks, open_slowly, rub_out, snaps_heard, state, write, write_drone }
import ../sound/output { Output }

with test_tabs, Output = NoSound {}

fn record_turn(tab: BrowserTab, tap: Str, opening: Str) {
  tab.click("Record")
  tab.type(tap, opening)
  tab.click("Finish (bar 1)")
  wait(300ms)
}

fn can_undo_and_redo(tab: BrowserTab) -> (Bool, Bool) {
  (tab.is_enabled("Undo"), tab.is_enabled("Redo"))
}

test "each recording can be undone, and Undo abandons one that's under way" {
  tab = open_slowly()
  expect can_undo_and_redo(tab) == (false, false)
  for opening in ["33", "50"] { record_turn(tab, "Basin", opening) }
  modifier = each("ctrl", "meta")
  tab.press("{modifier}+z")
  wait(200ms)
  expect tab.value("Basin") == "33" and can_undo_and_redo(tab) == (true, true)
  tab.press("{modifier}+shift+z")
  wait(200ms)
  expect tab.value("Basin") == "50"
    and can_undo_and_redo(tab) == (true, false)
    and snaps_heard() == []

  tab.click("Record")
  tab.click("Snap Basin shut")
  wait(300ms)
  tab.click("Undo")
  wait(200ms)
  expect tab.is_visible("Record")
    and tab.value("Basin") == "50"
    and can_undo_and_redo(tab) == (true, false)
  wait(9s)
  expect tab.value("Basin") == "50" and snaps_heard().size == 1
}

type Ending = finish | whole_lap | stop | hush | undo

test "however a recording ends, undoing it leaves no tap droning, and doesn't knock" {
  tab = open_slowly()
  tab.type("Cistern", "30")
  tab.click("Record")
  tab.type("Basin", "33")
  wait(300ms)
  ending = each(Ending.all)
  match ending {
    :finish => tab.click("Finish (bar 1)")
    :whole_lap => wait(8s)
    :stop => tab.click("Stop")
    :hush => tab.click("Hush")
    :undo => {}
  }

  tab.type("Length", "7")
  tab.type("Tempo", "90")
  tab.click("Undo")
  wait(400ms)
  expect tab.value("Basin") == "0" and tab.is_disabled("Play") and snaps_heard() == []
  expect tab.value("Cistern") == if ending == :hush { "0" } else { "30" }
  expect tab.value("Length") == "7" and tab.value("Tempo") == "90"
  expect can_undo_and_redo(tab) == (false, ending != :undo)
}

test "what changes nothing isn't undone, and leaves Redo, which a new change ends" {
  tab = open_slowly()
  tab.click("Bucket part")
  stave = css(".stave")
  for key in ["enter", "enter", "right", "enter", "ctrl+z"] { tab.press_in(stave, key) }
  tab.press_in(stave, "delete")
  tab.click("Record")
  expect can_undo_and_redo(tab) == (true, false)
  tab.click(each("Cancel", "Undo"))
  expect marks(tab) == ["Tick 1: G4"]
    and can_undo_and_redo(tab) == (true, true)
    and tab.is_visible("Record")

  for key in ["up", "enter"] { tab.press_in(stave, key) }
  expect can_undo_and_redo(tab) == (true, false)
  for _ in 0..2 { tab.click("Undo") }
  expect marks(tab) == [] and can_undo_and_redo(tab) == (false, true)
}

test "Undo brings back a part that was rubbed out, and its knock is on the first lap too" {
  set_time_limit(120s)
  tab = open_slowly()
  write(tab, "Cistern", "knocks", 1, 1)
  tab.click("Play")
  wait(8400ms)
  expect snaps_heard() == [(0, 49_000), (64, 49_000)]
  expect Output.play.calls.all(call => call.args.cue.flows[5] == 0)
  rub_out(tab, 1, 64)
  expect tab.is_disabled("Play") and marks(tab) == []
  tab.click("Undo")
  expect tab.is_enabled("Play") and marks(tab) == ["Tick 1: knock"]
}

test "the shortcuts go on working when Undo has lost the focus by being disabled" {
  set_time_limit(120s)
  tab = open_slowly()
  write(tab, "Bucket", "G4", 5, 8)
  tab.click("Undo")
  expect marks(tab) == []
  tab.press("ctrl+shift+z")
  expect marks(tab) == ["Ticks 5 to 8: G4"]
}

test "choosing another tune forgets the undo history" {
  tab = open_slowly()
  for opening in ["33", "50"] { record_turn(tab, "Basin", opening) }
  tab.click("Undo")
  tab.click("Water Hammer")
  expect can_undo_and_redo(tab) == (false, false)
}

const mute_cistern = "Mute the Cistern's part"

fn is_cistern_muted(tab: BrowserTab) -> Bool {
  tab.click("Cistern part")
  tab.attribute(mute_cistern, "aria-pressed") == "true"
}

// Has the ghost hold the cistern's C4 for the whole lap, and mutes that.
fn mute_a_drone(tab: BrowserTab) {
  tab.click("Cistern part")
  expect tab.is_disabled(mute_cistern)
  for key in ["shift+end", "enter"] { tab.press_in(css(".stave"), key) }
  tab.click("Play")
  wait(300ms)
  expect tab.value("Cistern") == "49"
  tab.click(mute_cistern)
  expect tab.value("Cistern") == "0"
}

test "a muted tap is the player's, and is the ghost's again from the next tick" {
  tab = open_slowly()
  mute_a_drone(tab)
  tab.type("Cistern", "30")
  wait(9s)
  expect tab.value("Cistern") == "30"
  tab.click(mute_cistern)
  wait(200ms)
  expect tab.value("Cistern") == "49" and snaps_heard() == []
}

test "Stop leaves a muted tap to the player, and Hush shuts it but leaves it muted" {
  tab = open_slowly()
  write_drone(tab, "Cistern", "C4")
  write_drone(tab, "Basin", "C6")
  tab.click("Play")
  wait(300ms)
  tab.click("Cistern part")
  tab.click(mute_cistern)
  tab.type("Cistern", "30")
  wait(300ms)
  expect state(tab, "basin") == "C6"

  tab.click("Stop")
  wait(300ms)
  expect tab.value("Basin") == "0" and tab.value("Cistern") == "30"
  tab.click("Hush")
  wait(300ms)
  expect tab.value("Cistern") == "0" and is_cistern_muted(tab) and snaps_heard() == []
}

test "a flick still knocks if Stop comes in the middle of it, and not if Mute or Undo does" {
  (button, knocks) = each(("Stop", 1), (mute_cistern, 0), ("Undo", 0))
  tab = open_slowly()
  write_drone(tab, "Cistern", "C4")
  tab.click("Play")
  tab.type("Bath", "100")
  wait(300ms)
  tab.type("Bath", "1")
  tab.click(button)
  tab.type("Bath", "0")
  wait(300ms)
  expect snaps_heard().size == knocks
}

test "the shower's dribble doesn't count toward a flick until the tick after Hush" {
  (pause, knocks) = each((0ms, 0), (300ms, 1))
  tab = open_slowly()
  wait(300ms)
  tab.click("Hush")
  wait(pause)
  for opening in ["2", "0"] { tab.type("Hot shower", opening) }
  wait(300ms)
  expect snaps_heard().size == knocks
}

test "editing ignores muting, and Undo leaves it" {
  tab = open_slowly()
  mute_a_drone(tab)
  tab.click("Bucket part")
  for key in ["home", "enter"] { tab.press_in(css(".stave"), key) }

  // Its G4 takes 48% with the cistern shut, and 72% with that at 49%.
  expect tab.texts(css(".readout .reading")) == ["Tick 1: gushing at 72%"]
  for button in ["Undo", "Undo", "Redo"] { tab.click(button) }
  tab.click("Play")
  wait(300ms)
  expect is_cistern_muted(tab) and tab.value("Cistern") == "0"
}

test "recording a tap ends its muting, and so does choosing a tune" {
  tab = open_slowly()
  mute_a_drone(tab)
  record_turn(tab, "Basin", "33")
  expect is_cistern_muted(tab)
  if each(true, false) { record_turn(tab, "Cistern", "30") } else { tab.click("Three A.M.") }
  expect not is_cistern_muted(tab)
}
