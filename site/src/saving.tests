import json
import test_tabs { BrowserTab, css, open_tab, wait }
import ./helpers {
  copied_fragment, marks, open_slowly, readings, rub_out, state, wait_for_tick, write,
}
import ./rules/ghost { Move }
import ./rules/plumbing { Pipe }

// These use the real sound. The page mutes itself as it unloads, when a fake can't be reached.
with test_tabs

// Lengthens the bidet's pipe, leaves the bucket running, and records the basin being opened.
fn compose(tab: BrowserTab) {
  tab.type("Length", "7")
  tab.type("Tempo", "90")
  tab.type("Bucket", "40")
  tab.click("Record")
  tab.type("Basin", "33")
  tab.click("Finish (bar 1)")
  wait(400ms)
}

fn settings(tab: BrowserTab) -> List<Text> {
  ["Length", "Tempo", "Bucket", "Basin"].map(label => tab.value(label))
}

test "a tune outlasts a reload, and waits to be played" {
  set_time_limit(120s)
  tab = open_tab("/")
  compose(tab)
  tab.reload()
  wait(300ms)
  expect settings(tab) == ["7", "90", "40", "0"]
  tab.click("Play")
  wait(300ms)
  expect settings(tab) == ["7", "90", "40", "33"]
}

test "a tune that's replaced is kept, and can be played again" {
  set_time_limit(120s)
  tab = open_tab("/")
  compose(tab)
  tab.click("Water Hammer")
  expect tab.is_visible("The tune that you had is kept as No. 1.")
  tab.click("Start afresh")
  tab.click("Start afresh")
  expect settings(tab) == ["4", "120", "0", "0"] and tab.is_disabled("Play")

  tab.reload()
  expect kept_titles(tab) == ["No. 1"]
  tab.click("No. 1")
  wait(300ms)
  expect settings(tab) == ["7", "90", "40", "33"]
}

test "a link brings a friend the tune, and doesn't cost them their own" {
  set_time_limit(120s)
  tab = open_tab("/")
  compose(tab)
  tab.click("Copy link")
  expect tab.is_visible("A link to this tune has been copied.")
  fragment = copied_fragment(tab)

  friend = open_tab("/", browser: "friend")
  friend.type("Length", "1")
  wait(400ms)
  friend.close()
  opened = open_tab("/#{fragment}", browser: "friend")
  expect opened.is_visible("Someone has sent you a tune. Press Play.")
  opened.click("Play")
  wait(400ms)
  expect settings(opened) == ["7", "90", "40", "33"]

  opened.type("Tempo", "150")
  wait(400ms)
  opened.reload()
  expect opened.value("Tempo") == "150"
  opened.click("No. 1")
  expect opened.value("Length") == "1"
}

test "a chord's link has its taps and its tempo, and brings no recording" {
  set_time_limit(120s)
  tab = open_tab("/")
  tab.type("Basin", "30")
  tab.type("Cistern", "44")
  tab.type("Tempo", "70")
  tab.click("Copy link")
  fragment = copied_fragment(tab)
  expect fragment == "tune=38.AUYeABISACwBAwECAQIBAQABAQEBAAEBAQMBAQ"

  friend = open_tab("/#{fragment}", browser: "friend")
  expect friend.is_visible("Someone has sent you their bathroom.")
  wait(400ms)
  expect state(friend, "basin") == "F5" and state(friend, "cistern") == "A3"
  expect friend.value("Tempo") == "70" and friend.is_disabled("Play")
  expect kept_titles(friend).is_empty()
}

test "a damaged link is reported, and changes nothing" {
  set_time_limit(120s)
  tab = open_tab("/")
  compose(tab)
  tab.visit("/#tune=AXgAABISAAAB")
  expect tab.is_visible("That link is damaged, so its tune couldn't be opened.")
  expect tab.value("Length") == "7"
}

fn link_with_moves(count: Int) -> Text {
  moves = List.filled_by(count, i => Move { step: i % 64, tap: :bath, opening: i % 101 })
  "/#tune={encode_for_link(Tune { tempo: 150, moves })}"
}

test "a link with 20,000 moves opens, and one with more is refused and changes nothing" {
  set_time_limit(120s)
  tab = open_tab("/")
  keep_lengths(tab, [1])
  compose(tab)
  before = tab.stored(:local, "shower-pipes")
  tab.visit(link_with_moves(20_001))
  wait(400ms)
  expect tab.is_visible("That link is too long, so its tune couldn't be opened.")
  expect settings(tab) == ["7", "90", "40", "33"] and tab.stored(:local, "shower-pipes") == before

  tab.visit(link_with_moves(20_000))
  expect tab.is_visible("Someone has sent you a tune. Press Play.") and tab.value("Tempo") == "150"
}

test "two tabs that put tunes aside keep both" {
  set_time_limit(120s)
  (first, second) = (open_tab("/"), open_tab("/"))
  first.type("Length", "7")
  second.type("Length", "1")
  first.click("Start afresh")
  second.click("Start afresh")
  wait(400ms)
  first.click("No. 2")
  second.click("No. 1")
  expect first.value("Length") == "1" and second.value("Length") == "7"
}

test "a nudge in an older tab doesn't erase what was recorded in another" {
  set_time_limit(120s)
  (first, second) = (open_tab("/"), open_tab("/"))
  compose(first)
  first.close()
  second.type("Tempo", "121")
  wait(400ms)
  expect second.is_visible("The tune from another tab is kept as No. 1.")

  second.reload()
  expect settings(second) == ["4", "121", "0", "0"]
  second.click("No. 1")
  wait(300ms)
  expect settings(second) == ["7", "90", "40", "33"]
}

test "the oldest kept tune isn't lost by a reload just after it's chosen" {
  set_time_limit(120s)
  tab = open_tab("/")
  for length in [1, 2, 3, 5, 6, 7] {
    tab.type("Length", "{length}")
    tab.click("Start afresh")
  }

  tab.type("Length", "8")
  wait(400ms)
  tab.click("No. 1")
  tab.reload()
  expect tab.value("Length") == "1"
  tab.click("No. 7")
  expect tab.value("Length") == "8"
}

// Keeps a tune for each of these lengths of the bidet's pipe.
fn keep_lengths(tab: BrowserTab, lengths: [Int]) {
  for length in lengths {
    tab.type("Length", "{length}")
    tab.click("Start afresh")
  }
}

fn kept_titles(tab: BrowserTab) -> List<Text> { tab.texts(css(".kept [aria-pressed]")) }

test "a seventh kept tune doesn't push out the first" {
  set_time_limit(120s)
  tab = open_tab("/")
  keep_lengths(tab, [1, 2, 3, 5, 6, 7, 8])
  tab.reload()
  expect kept_titles(tab) == ["No. 1", "No. 2", "No. 3", "No. 4", "No. 5", "No. 6", "No. 7"]
  tab.click("No. 1")
  expect tab.value("Length") == "1"
}

test "a tune is removed only on a yes, from every tab, and its number isn't used again" {
  set_time_limit(120s)
  tab = open_tab("/")
  keep_lengths(tab, [1, 2, 3, 5, 6, 7, 8])
  tab.reload()
  tab.click("No. 1")
  other = open_tab("/")
  tab.click("Remove No. 7")
  expect tab.is_visible("Remove No. 7?")
  tab.click("Keep it")
  expect kept_titles(tab).size == 7 and kept_titles(other).size == 7

  tab.click("Remove No. 7")
  tab.click("Remove")
  six: List<Text> = ["No. 1", "No. 2", "No. 3", "No. 4", "No. 5", "No. 6"]
  expect kept_titles(tab) == six and kept_titles(other) == six
  tab.reload()
  expect kept_titles(tab) == six

  tab.click("Start afresh")
  tab.click("Towel")
  tab.click("Start afresh")
  expect kept_titles(tab) == six + ["No. 8"]
}

test "a tune is removed by keyboard, and goes on playing" {
  set_time_limit(120s)
  tab = open_tab("/")
  keep_lengths(tab, [1])
  compose(tab)
  tab.click("Start afresh")
  tab.click("No. 2")
  wait(300ms)

  // Escape would hush the taps, anywhere else.
  tab.press("tab")
  expect tab.is_focused("Remove No. 2")
  tab.press("enter")
  tab.press("escape")
  expect kept_titles(tab) == ["No. 1", "No. 2"] and tab.is_focused("Remove No. 2")

  tab.press("enter")
  tab.press_in("Remove", "enter")
  expect kept_titles(tab) == ["No. 1"] and tab.is_focused(css(".kept"))
  expect settings(tab) == ["7", "90", "40", "33"] and tab.is_visible("Stop")
}

test "a chord is kept with its taps and its tempo, and just once" {
  set_time_limit(120s)
  tab = open_tab("/")
  tab.type("Basin", "30")
  tab.type("Cistern", "44")
  tab.type("Tempo", "70")
  expect state(tab, "basin") == "F5" and state(tab, "cistern") == "A3"
  tab.click("Water Hammer")
  expect kept_titles(tab) == ["No. 1"]

  tab.click("No. 1")
  expect ["Basin", "Cistern", "Tempo"].map(label => tab.value(label)) == ["30", "44", "70"]
  tab.click("Water Hammer")
  expect kept_titles(tab) == ["No. 1"]
}

test "one singing tap isn't kept, and nor is playing along with a built-in tune" {
  set_time_limit(120s)
  tab = open_tab("/")
  tab.type("Basin", "30")
  expect state(tab, "basin") == "G5"
  tab.click("Water Hammer")
  expect kept_titles(tab).is_empty()

  tab.type("Tempo", "70")
  tab.type("Basin", "30")
  tab.type("Cistern", "44")
  tab.click("Rising Damp")
  tab.click("Water Hammer")
  expect kept_titles(tab).is_empty() and tab.value("Tempo") == "132"
}

test "a kept tune remembers the tempo that it was left at" {
  set_time_limit(120s)
  tab = open_tab("/")
  keep_lengths(tab, [7])
  tab.click("No. 1")
  tab.type("Tempo", "90")
  (next, tempo) = each(("Water Hammer", "132"), ("No. 1", "90"))
  tab.click(next)
  expect tab.value("Tempo") == tempo
  tab.reload()
  tab.click("No. 1")
  expect tab.value("Tempo") == "90" and kept_titles(tab) == ["No. 1"]
}

test "a tab that's still at a kept tune's old tempo doesn't undo the new one" {
  set_time_limit(120s)
  first = open_tab("/")
  keep_lengths(first, [7])
  first.click("No. 1")
  wait(400ms)
  second = open_tab("/")
  first.type("Tempo", "90")
  if each(true, false) { first.click("Water Hammer") }
  first.close()

  second.type("Basin", "5")
  wait(400ms)
  if each(true, false) { second.reload() }
  second.click("Start afresh")
  second.click("No. 1")
  expect second.value("Tempo") == "90" and kept_titles(second) == ["No. 1"]
}

test "a tune that's removed while it's playing comes back only if it's changed" {
  set_time_limit(120s)
  tab = open_tab("/")
  keep_lengths(tab, [7])
  tab.click("No. 1")
  wait(400ms)
  other = open_tab("/")
  tab.click("Remove No. 1")
  tab.click("Remove")
  if each(true, false) { tab.reload() }
  tab.type("Tempo", "90")
  wait(400ms)
  expect tab.value("Length") == "7"
  other.click("Start afresh")
  wait(400ms)
  expect kept_titles(tab).is_empty()

  is_changed = each(true, false)
  if is_changed { tab.click("Sock") }
  tab.click("Start afresh")
  expect kept_titles(tab).size == if is_changed { 1 } else { 0 }

  // One that's made again from nothing is new.
  keep_lengths(tab, [7])
  expect kept_titles(tab).last() == if is_changed { "No. 3" } else { "No. 2" }
}

// The length of the bidet's pipe in each tune that's in the browser's storage.
fn saved_lengths(tab: BrowserTab) -> List<Int> {
  shelf = json.try_decode<Shelf>(tab.stored(:local, "shower-pipes") else "") else Shelf {}
  codes = [shelf.current] + shelf.kept.map(it => it.code)
  codes.filter_map(code => decode(code)).map(tune => Int(tune.pipework.length(:bidet)))
}

type Replacing = by_button | by_link | by_saving

test "with no room to save, the page says so, and drops nothing that's kept" {
  set_time_limit(120s)
  tab = open_tab("/")
  tab.set_frame_rate(4)
  keep_lengths(tab, [1, 2])
  replacing = each(Replacing.by_button, Replacing.by_link, Replacing.by_saving)
  plumber = if replacing == :by_saving { open_tab("/") } else { tab }
  plumber.type("Length", "7")
  wait(400ms)
  tab.set_storage_full(true)
  match replacing {
    :by_button => tab.click("Start afresh")
    :by_link => tab.visit("/#tune={encode_for_link(Tune {})}")
    :by_saving => tab.type("Tempo", "90")
  }

  wait(400ms)
  expect not tab.texts(css(".toast")).any(it => it.contains("is kept as No. 3"))
  expect tab.has_text(css(".toast[data-kind=error]"), "There's no room")
  expect saved_lengths(tab) == [7, 1, 2]

  // It's saved as soon as there's room.
  tab.set_storage_full(false)
  tab.click("Remove No. 1")
  tab.click("Remove")
  tab.reload()
  expect kept_titles(tab) == ["No. 2", "No. 3"] and saved_lengths(tab)[1..] == [2, 7]
}

test "a tab that couldn't save doesn't later erase what another has kept" {
  set_time_limit(120s)
  (first, second) = (open_tab("/"), open_tab("/"))
  first.set_storage_full(true)
  keep_lengths(first, [1])
  first.set_storage_full(false)
  keep_lengths(second, [2])
  keep_lengths(first, [3])
  expect saved_lengths(first) == [2]
  expect first.has_text(css("body"), "Your changes couldn't be saved on this device.")
}

test "a kept tune outlasts a save that another tab makes at the same moment" {
  set_time_limit(120s)
  tab = open_tab("/")
  keep_lengths(tab, [1])
  var theirs = json.decode<Shelf>(tab.stored(:local, "shower-pipes") else "")
  keep_lengths(tab, [2])

  // The browser has no lock, so the other tab changes the shelf as it was before No. 2.
  var tune = Tune {}
  tune.pipework.lengths[Int(Pipe.bidet)] = 7
  is_kept_too = each(false, true)
  _ = if is_kept_too { theirs.put_aside(tune) } else { theirs.save(tune, Tune {}) }
  tab.store(:local, "shower-pipes", json.encode(theirs))
  wait(100ms)
  tab.reload()
  expect saved_lengths(tab) == if is_kept_too { [1, 7, 2] } else { [7, 1, 2] }
  expect kept_titles(tab).last() == if is_kept_too { "No. 3" } else { "No. 2" }
}

type Deed = plumb | change_tempo | open_tap | follow_link
type TabNumber = Int where 0 <= it < 3

test "whatever several tabs do, each tune that's left in one is saved" (
  deeds: [(TabNumber, Deed); 6],
) {
  set_time_limit(120s)
  tabs = [open_tab("/"), open_tab("/"), open_tab("/")]
  for tab in tabs { tab.set_frame_rate(4) }

  // Each tune is told by its own length of pipe.
  var own: [Int?; 3] = [none; 3], replaced = List<Int>()
  for turn, (at, deed) in deeds {
    length = [1, 2, 3, 5, 6, 7][turn]
    match deed {
      :plumb => {
        tabs[at].type("Length", "{length}")
        own[at] = length
      }
      :change_tempo => tabs[at].type("Tempo", "{100 + turn}")
      :open_tap => tabs[at].type("Bath", "{20 + turn}")
      :follow_link => {
        tabs[at].visit("/#tune={encode_for_link(Tune {})}")
        if own[at].take() is some(left) { replaced.push(left) }
      }
    }

    wait(400ms)
    saved = saved_lengths(tabs[0])
    for wanted in replaced + own.filter_map(it => it) { expect saved.has(wanted) }
  }
}

type Change = by_hand | by_link
type Leaving = reload | close | hide

test "a change is saved however soon the page is left" {
  set_time_limit(120s)
  change = each(Change.by_hand, Change.by_link)
  leaving = each(Leaving.reload, Leaving.close, Leaving.hide)
  (tab, idle) = (open_tab("/"), open_tab("/"))
  match change {
    :by_hand => tab.type("Length", "7")
    :by_link => {
      var sent = Tune {}
      sent.pipework.lengths[Int(Pipe.bidet)] = 7
      tab.visit("/#tune={encode_for_link(sent)}")
    }
  }

  wait(each(0ms, 150ms, 299ms, 301ms))
  match leaving {
    :reload => tab.reload()
    :close => tab.close()
    // A phone may end a hidden page without telling it.
    :hide => tab.hide()
  }

  // A tab in which nothing was changed has nothing to save as it goes.
  idle.reload()
  expect idle.value("Length") == "7" and idle.count(css(".kept button")) == 0
}

test "the page still plays if what's saved can't be read" {
  set_time_limit(120s)
  tab = open_tab("/")
  tab.store(:local, "shower-pipes", `{"current":"?","kept":[{"number":1,"code":"?"}]}`)
  tab.reload()
  expect settings(tab) == ["4", "120", "0", "0"] and tab.count(css(".kept button")) == 0
}

test "a shelf that an earlier version saved still opens, and its numbers go on" {
  set_time_limit(120s)
  tab = open_tab("/")
  code = "AXgAABISAAABAwECAQIBAQABAQEBAAEBAQYBAQ"
  tab.store(:local, "shower-pipes", `{"current":"","kept":[{"number":9,"code":"` + code + `"}]}`)
  tab.reload()
  tab.type("Length", "1")
  tab.click("No. 9")
  expect settings(tab) == ["7", "120", "0", "0"] and kept_titles(tab) == ["No. 9", "No. 10"]
}

test "a muted part gives up its water, until a reload, which also forgets the undo history" {
  set_time_limit(120s)
  tab = open_slowly()
  write(tab, "Bucket", "G4", 5, 8)
  write(tab, "Cistern", "C4", 7, 12)
  expect tab.attribute(css(".other"), "d") == "M 4 4.5 H 6 M 6 7 H 8 "
  tab.click("Mute the Cistern's part")
  expect marks(tab) == ["Ticks 7 to 12: C4"] and readings(tab, 7, 7) == ["C4 at 64% (muted)"]
  expect tab.attribute(css(".other"), "d") == "M 4 4.5 H 8 "
  tab.click("Bucket part")
  expect marks(tab) == ["Ticks 5 to 8: G4"] and tab.count(css(".other")) == 0
  tab.click("Play")
  wait_for_tick(tab, 7)
  expect state(tab, "bucket") == "G4" and state(tab, "cistern") == "shut"

  tab.reload()
  tab.click("Bucket part")
  tab.click("Play")
  wait_for_tick(tab, 7)
  expect state(tab, "bucket") == "C♯4" and state(tab, "cistern") == "C4"

  write(tab, "Bucket", "G4", 5, 8)
  expect readings(tab, 5, 8) == ["G4 at 48%", "G4 at 48%", "G4 at 78%", "G4 at 78%"]
  tab.click("Cistern part")
  expect readings(tab, 7, 8) == ["A3 at 64%", "A3 at 64%"]
  tab.click("Undo")
  tab.click("Bucket part")
  expect readings(tab, 5, 8) == ["G4 at 48%", "G4 at 48%", "C♯4 at 48%", "C♯4 at 48%"]
  expect tab.is_disabled("Undo")
}

fn edit_rising_damp(tab: BrowserTab) {
  tab.click("Rising Damp")
  write(tab, "Bucket", "A4", 19, 20)
  rub_out(tab, 57, 60)
}

test "an edited tune is linked and kept, and the one that it came from stays as it was" {
  set_time_limit(120s)
  tab = open_slowly()
  tab.click("Rising Damp")
  tab.click("Bucket part")
  original = marks(tab)
  tab.click("Start afresh")
  edit_rising_damp(tab)
  expect readings(tab, 17, 22).map(it => Text(it[6..]))
    == ["50%", "50%", "59%", "59%", "50%", "50%"]
  expect readings(tab, 57, 61) == List.filled(4, Text("shut at 0%")) + ["a knock, then shut at 0%"]
  edited = marks(tab)
  expect edited.has("Ticks 19 to 20: A4")

  tab.click("Copy link")
  friend = open_tab("/#{copied_fragment(tab)}", browser: "friend")
  friend.click("Bucket part")
  expect marks(friend) == edited
  friend.close()

  tab.click("Water Hammer")
  tab.click("Rising Damp")
  expect kept_titles(tab) == ["No. 1"] and marks(tab) == original
  tab.click("No. 1")
  rub_out(tab, 1, 64)
  tab.click("No. 1")
  expect kept_titles(tab) == ["No. 1", "No. 2"] and marks(tab) == edited
}

test "a tune whose edits have been undone isn't kept" {
  set_time_limit(120s)
  tab = open_slowly()
  edit_rising_damp(tab)
  wait(400ms)
  for _ in 0..2 { tab.click("Undo") }
  tab.click("Water Hammer")
  expect kept_titles(tab).is_empty()
}

test "a removed tune that's edited comes back, unless the edit is undone" {
  set_time_limit(120s)
  tab = open_slowly()
  keep_lengths(tab, [7])
  for label in ["No. 1", "Remove No. 1", "Remove"] { tab.click(label) }
  write(tab, "Bucket", "G4", 5, 8)
  wait(400ms)
  is_undone = each(true, false)
  if is_undone { tab.click("Undo") }
  wait(400ms)
  tab.click("Start afresh")
  expect kept_titles(tab) == if is_undone { [] } else { ["No. 2"] }
}

// The radiator pipe's choice in the panel, and how many loose and cushioned pipes are drawn for it.
fn radiator(tab: BrowserTab) -> (Text, Int, Int) {
  tab.type("Pipe", "Old radiator pipe")
  (
    tab.texts(css(".setting [aria-pressed=true]")).join(" "),
    tab.count(css(".pipe-radiator .loose")),
    tab.count(css(".pipe-radiator .cushion")),
  )
}

test "a loose pipe is saved, linked and kept, until it's given a cushion" {
  set_time_limit(120s)
  tab = open_slowly()
  expect radiator(tab) == ("Bare", 0, 0)
  tab.click("Loose")
  tab.reload()
  expect radiator(tab) == ("Loose", 1, 0) and tab.count(css(".loose")) == 1

  tab.click("Copy link")
  expect radiator(open_tab("/#{copied_fragment(tab)}", browser: "friend")) == ("Loose", 1, 0)

  for (button, shown) in [
    ("Rising Damp", ("Bare", 0, 0)), ("No. 1", ("Loose", 1, 0)), ("Sock", ("Sock", 0, 1)),
  ] {
    tab.click(button)
    expect radiator(tab) == shown
  }
}
