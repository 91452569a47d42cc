// What becomes of edits and muting when a tune is reloaded, linked or left.
import test_tabs { BrowserTab, css, open_tab, wait }
import ./helpers {
  copied_fragment, keep_lengths, kept_titles, marks, open_slowly, readings, rub_out, state,
  wait_for_tick, write,
}

// These use the real sound, for the reason that saving.tests gives.
with test_tabs

test "a muted part gives up its water, until a reload, which also forgets the undo history" {
  set_time_limit(120s)
  tab = open_slowly()
  write(tab, "Bucket", "G4", 5, 8)
  write(tab, "Cistern", "C4", 7, 12)
  expect tab.attribute(css(".other"), "d") == "M 4 4.5 H 6 M 6 7 H 8 "
  tab.click("Mute the Cistern's part")
  expect marks(tab) == ["Ticks 7 to 12: C4"] and readings(tab, 7, 7) == ["C4 at 64% (muted)"]
  expect tab.attribute(css(".other"), "d") == "M 4 4.5 H 8 "
  tab.click("Bucket part")
  expect marks(tab) == ["Ticks 5 to 8: G4"] and tab.count(css(".other")) == 0
  tab.click("Play")
  wait_for_tick(tab, 7)
  expect state(tab, "bucket") == "G4" and state(tab, "cistern") == "shut"

  tab.reload()
  tab.click("Bucket part")
  tab.click("Play")
  wait_for_tick(tab, 7)
  expect state(tab, "bucket") == "C♯4" and state(tab, "cistern") == "C4"

  write(tab, "Bucket", "G4", 5, 8)
  expect readings(tab, 5, 8) == ["G4 at 48%", "G4 at 48%", "G4 at 78%", "G4 at 78%"]
  tab.click("Cistern part")
  expect readings(tab, 7, 8) == ["A3 at 64%", "A3 at 64%"]
  tab.click("Undo")
  tab.click("Bucket part")
  expect readings(tab, 5, 8) == ["G4 at 48%", "G4 at 48%", "C♯4 at 48%", "C♯4 at 48%"]
  expect tab.is_disabled("Undo")
}

fn edit_rising_damp(tab: BrowserTab) {
  tab.click("Rising Damp")
  write(tab, "Bucket", "A4", 19, 20)
  rub_out(tab, 57, 60)
}

test "an edited tune is linked and kept, and the one that it came from stays as it was" {
  set_time_limit(120s)
  tab = open_slowly()
  tab.click("Rising Damp")
  tab.click("Bucket part")
  original = marks(tab)
  tab.click("Start afresh")
  edit_rising_damp(tab)
  expect readings(tab, 17, 22).map(it => Text(it[6..]))
    == ["50%", "50%", "59%", "59%", "50%", "50%"]
  expect readings(tab, 57, 61) == List.filled(4, Text("shut at 0%")) + ["a knock, then shut at 0%"]
  edited = marks(tab)
  expect edited.has("Ticks 19 to 20: A4")

  tab.click("Copy link")
  friend = open_tab("/#{copied_fragment(tab)}", browser: "friend")
  friend.click("Bucket part")
  expect marks(friend) == edited
  friend.close()

  tab.click("Water Hammer")
  tab.click("Rising Damp")
  expect kept_titles(tab) == ["No. 1"] and marks(tab) == original
  tab.click("No. 1")
  rub_out(tab, 1, 64)
  tab.click("No. 1")
  expect kept_titles(tab) == ["No. 1", "No. 2"] and marks(tab) == edited
}

test "a tune whose edits have been undone isn't kept" {
  set_time_limit(120s)
  tab = open_slowly()
  edit_rising_damp(tab)
  wait(400ms)
  for _ in 0..2 { tab.click("Undo") }
  tab.click("Water Hammer")
  expect kept_titles(tab).is_empty()
}

test "a removed tune that's edited comes back, unless the edit is undone" {
  set_time_limit(120s)
  tab = open_slowly()
  keep_lengths(tab, [7])
  for label in ["No. 1", "Remove No. 1", "Remove"] { tab.click(label) }
  write(tab, "Bucket", "G4", 5, 8)
  wait(400ms)
  is_undone = each(true, false)
  if is_undone { tab.click("Undo") }
  wait(400ms)
  tab.click("Start afresh")
  expect kept_titles(tab) == if is_undone { [] } else { ["No. 2"] }
}
