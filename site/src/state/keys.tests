import test_tabs { BrowserTab, becomes_true, css, open_tab, wait }
import ../helpers { NoSound, marks, snaps_heard, state, write_drone }
import ../sound/output { Output }

with test_tabs, Output = NoSound {}

test "a held key sings its note, and letting go snaps the tap shut" {
  tab = open_tab("/")
  for (key, tap, note) in [("q", "basin", "E6"), ("s", "bath", "E3"), ("n", "cistern", "G3")] {
    tab.key_down(key)
    tab.key_repeat(key)
    expect state(tab, tap) == note
    tab.key_up(key)
    expect state(tab, tap) == "shut"
    expect becomes_true(150ms, () => tab.texts(css(".at-{tap}")) == ["BANG!"])
  }
}

test "a tap stays open until the last of its keys is let go" {
  tab = open_tab("/")
  tab.key_down("z")
  tab.key_down("q")
  expect state(tab, "basin") == "E6"
  tab.key_up("q")
  expect state(tab, "basin") == "G5"
  tab.key_up("z")
  expect state(tab, "basin") == "shut"
}

test "the browser's own shortcuts leave the taps alone, and Command lets go of held keys" {
  tab = open_tab("/")
  tab.type("Basin", "30")
  tab.press("ctrl+a")
  expect tab.value("Basin") == "30"
  tab.key_down("s")
  tab.press("meta+k")
  expect state(tab, "bath") == "shut"
}

// It has a frame for each tick, so that lengths come out exactly.
fn open_with_exact_ticks() -> BrowserTab {
  tab = open_tab("/")
  tab.set_frame_rate(8)
  wait(300ms)
  tab
}

fn is_recording(tab: BrowserTab) -> Bool { tab.has_text(css(".story"), "Recording") }

test "a second take has the note that was held, and not the ghost's old knock" {
  tab = open_with_exact_ticks()
  tab.click("Basin part")
  first = each(24, 8)
  for take_number, ticks in [first, 16] {
    tab.click("Record")
    wait(125ms * take_number)
    knocks = snaps_heard().size
    tab.key_down("a")
    expect is_recording(tab)
    wait(125ms * ticks)
    expect state(tab, "basin") == "C6" and snaps_heard().size == knocks
    tab.key_up("a")
    wait(125ms * (64 - ticks))
    expect not is_recording(tab)
    tab.click("Stop")
    wait(125ms)
  }

  expect marks(tab) == ["Ticks 2 to 17: C6", "Tick 18: knock"]
  tab.click("Undo")
  expect marks(tab) == ["Ticks 1 to {first}: C6", "Tick {first + 1}: knock"]
}

test "a key takes its tap from the ghost in a recording that another tap began" {
  tab = open_with_exact_ticks()
  write_drone(tab, "Basin", "C6")
  tab.click("Record")
  tab.click("Snap Cistern shut")
  wait(500ms)
  tab.key_down("a")
  wait(1s)
  tab.key_up("a")
  tab.click("Finish (bar 1)")
  expect marks(tab) == ["Ticks 5 to 12: C6", "Tick 13: knock"]
  tab.click("Cistern part")
  expect marks(tab) == ["Tick 1: knock"]
}

test "a key that's down already when Record is pressed is recorded from then" {
  tab = open_with_exact_ticks()
  write_drone(tab, "Basin", "C6")
  tab.key_down("a")
  tab.click("Record")
  wait(1s)
  tab.key_up("a")
  tab.click("Finish (bar 1)")
  expect marks(tab) == ["Ticks 1 to 8: C6", "Tick 9: knock"]
}

test "of two keys that are down at Record, the later is recorded until it's let go" {
  tab = open_with_exact_ticks()
  for key in ["z", "q"] { tab.key_down(key) }
  tab.click("Record")
  for key in ["q", "z"] {
    wait(1s)
    tab.key_up(key)
  }

  tab.click("Finish (bar 2)")
  tab.click("Basin part")
  expect marks(tab) == ["Ticks 1 to 8: E6", "Ticks 9 to 16: G5", "Tick 17: knock"]
}

table BasinKey | letter: Str | sung: Str {
  high         | "q"         | "E6"
  middle       | "a"         | "C6"
  low          | "z"         | "G5"
}

// Presses a key, or lets go of it if it's down.
fn toggle(tab: BrowserTab, edit down: List<BasinKey>, key: BasinKey) {
  if down.has(key) {
    down.retain(other => other != key)
    tab.key_up(key.letter)
  } else {
    down.push(key)
    tab.key_down(key.letter)
  }
}

// Records a tick for each of `toggled`, and returns the key that was to sing on each.
fn record(tab: BrowserTab, down_first: BasinKey?, toggled: [BasinKey?]) -> List<BasinKey?> {
  var down = List<BasinKey>(), played = List<BasinKey?>()
  if down_first is some(key) { toggle(tab, edit down, key) }
  tab.click("Record")
  for next in toggled {
    if next is some(key) { toggle(tab, edit down, key) }
    played.push(down.last())
    wait(125ms)
    if down.last() is some(key) { expect is_recording(tab) and state(tab, "basin") == key.sung }
  }

  for key in down { tab.key_up(key.letter) }
  tab.click("Stop")
  played
}

// What the roll's marks have on a tick, from the likes of "Ticks 2 to 4: C6" and "Tick 5: knock".
fn shown_on(shown: [Text], tick: Int) -> List<Text> {
  shown.filter_map(mark => {
    (ticks, word) = mark.cut_text(": ")
    ends = ticks.words().list().filter_map(number => number.to_int())
    if (try ends.first()) <= tick <= (try ends.last()) { Text(try word) } else { none }
  })
}

test "the notes that are held in a recording are in the new part, whatever the ghost was doing" (
  first_note: BasinKey,
  first_take: [BasinKey?; 3],
  is_muted: Bool,
  down_first: BasinKey?,
  second_take: [BasinKey?; 5],
) {
  set_time_limit(120s)
  tab = open_with_exact_ticks()
  _ = record(tab, none, [some(first_note)] + first_take)
  if is_muted {
    for button in ["Basin part", "Mute the Basin's part", "Heard"] { tab.click(button) }
  }

  played = record(tab, down_first, second_take)

  // The part is shown only now, since working it out at every move is slow.
  tab.click("Basin part")
  shown = marks(tab)
  for at, wanted in played {
    if wanted is some(key) { expect shown_on(shown, at + 1).has(key.sung) }
  }
}

test "a key that's down through Hush or Escape does nothing more, and its next press sings" {
  tab = open_with_exact_ticks()
  tab.key_down("d")
  if each(true, false) { tab.press("escape") } else { tab.click("Hush") }
  tab.key_repeat("d")
  expect tab.value("Hot shower") == "18"
  tab.key_up("d")
  wait(500ms)
  expect tab.value("Hot shower") == "18" and snaps_heard() == []
  tab.key_down("d")
  expect state(tab, "hot_shower") == "C5"
}

test "a held key sings on through Mute, Stop and Undo, and snaps when it's let go" {
  tab = open_with_exact_ticks()
  write_drone(tab, "Bucket", "G4")
  tab.click("Play")
  wait(250ms)
  tab.key_down("a")
  for button in ["Mute the Bucket's part", "Stop", "Undo"] {
    tab.click(button)
    wait(250ms)
    expect state(tab, "basin") == "C6" and snaps_heard() == []
  }

  tab.key_up("a")
  wait(125ms)
  expect state(tab, "basin") == "shut" and snaps_heard().size == 1
  expect tab.texts(css(".at-basin")) == ["BANG!"]
}

table Letter | tap: Str {
  a          | "basin"
  z          | "basin"
  d          | "hot_shower"
}

// A key is pressed, or let go if it's down. The last three put every tap at rest.
type Deed = toggle(Letter) | repeat_keys | hush | escape | start_afresh

test "a tap sings just while a key that counts is down, and no other key does anything" (
  first: Letter,
  deeds: [Deed; 6],
) {
  set_time_limit(120s)
  tab = open_with_exact_ticks()
  var down = List<Letter>(), counting = List<Letter>()
  for deed in [Deed.toggle(first)] + deeds[..] {
    (before, knocks) = (tab.texts(css(".cards")), snaps_heard().size)
    is_idle =
      deed == :repeat_keys or (deed is :toggle(key) and down.has(key) and not counting.has(key))
    match deed {
      :toggle(key) if down.has(key) => {
        tab.key_up(key.name)
        down.retain(other => other != key)
        counting.retain(other => other != key)
      }
      :toggle(key) => {
        tab.key_down(key.name)
        down.push(key)
        counting.push(key)
      }
      :repeat_keys => for key in down { tab.key_repeat(key.name) }
      :hush => tab.click("Hush")
      :escape => tab.press("escape")
      :start_afresh => tab.click("Start afresh")
    }

    if deed is :hush | :escape | :start_afresh { counting.clear() }
    wait(125ms)
    if is_idle {
      expect tab.texts(css(".cards")) == before and snaps_heard().size == knocks
    }

    for tap in ["basin", "hot_shower"] {
      expect (tab.count(css(".singing.tap-card.tap-{tap}")) == 1)
        == counting.any(key => key.tap == tap)
    }
  }
}
