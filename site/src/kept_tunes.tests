// Which tunes are kept, at what tempo, and how they're removed.
import test_tabs { css, open_tab, wait }
import ./helpers { compose, keep_lengths, kept_titles, settings, state }

// These use the real sound, for the reason that saving.tests gives.
with test_tabs

test "a tune that's replaced is kept, and can be played again" {
  set_time_limit(120s)
  tab = open_tab("/")
  compose(tab)
  tab.click("Water Hammer")
  expect tab.is_visible("The tune that you had is kept as No. 1.")
  tab.click("Start afresh")
  tab.click("Start afresh")
  expect settings(tab) == ["4", "120", "0", "0"] and tab.is_disabled("Play")

  tab.reload()
  expect kept_titles(tab) == ["No. 1"]
  tab.click("No. 1")
  wait(300ms)
  expect settings(tab) == ["7", "90", "40", "33"]
}

test "the oldest kept tune isn't lost by a reload just after it's chosen" {
  set_time_limit(120s)
  tab = open_tab("/")
  for length in [1, 2, 3, 5, 6, 7] {
    tab.type("Length", "{length}")
    tab.click("Start afresh")
  }

  tab.type("Length", "8")
  wait(400ms)
  tab.click("No. 1")
  tab.reload()
  expect tab.value("Length") == "1"
  tab.click("No. 7")
  expect tab.value("Length") == "8"
}

test "a seventh kept tune doesn't push out the first" {
  set_time_limit(120s)
  tab = open_tab("/")
  keep_lengths(tab, [1, 2, 3, 5, 6, 7, 8])
  tab.reload()
  expect kept_titles(tab) == ["No. 1", "No. 2", "No. 3", "No. 4", "No. 5", "No. 6", "No. 7"]
  tab.click("No. 1")
  expect tab.value("Length") == "1"
}

test "a tune is removed only on a yes, from every tab, and its number isn't used again" {
  set_time_limit(120s)
  tab = open_tab("/")
  keep_lengths(tab, [1, 2, 3, 5, 6, 7, 8])
  tab.reload()
  tab.click("No. 1")
  other = open_tab("/")
  tab.click("Remove No. 7")
  expect tab.is_visible("Remove No. 7?")
  tab.click("Keep it")
  expect kept_titles(tab).size == 7 and kept_titles(other).size == 7

  tab.click("Remove No. 7")
  tab.click("Remove")
  six: List<Text> = ["No. 1", "No. 2", "No. 3", "No. 4", "No. 5", "No. 6"]
  expect kept_titles(tab) == six and kept_titles(other) == six
  tab.reload()
  expect kept_titles(tab) == six

  tab.click("Start afresh")
  tab.click("Towel")
  tab.click("Start afresh")
  expect kept_titles(tab) == six + ["No. 8"]
}

test "a tune is removed by keyboard, and goes on playing" {
  set_time_limit(120s)
  tab = open_tab("/")
  keep_lengths(tab, [1])
  compose(tab)
  tab.click("Start afresh")
  tab.click("No. 2")
  wait(300ms)

  // Escape would hush the taps, anywhere else.
  tab.press("tab")
  expect tab.is_focused("Remove No. 2")
  tab.press("enter")
  tab.press("escape")
  expect kept_titles(tab) == ["No. 1", "No. 2"] and tab.is_focused("Remove No. 2")

  tab.press("enter")
  tab.press_in("Remove", "enter")
  expect kept_titles(tab) == ["No. 1"] and tab.is_focused(css(".kept"))
  expect settings(tab) == ["7", "90", "40", "33"] and tab.is_visible("Stop")
}

test "a chord is kept with its taps and its tempo, and just once" {
  set_time_limit(120s)
  tab = open_tab("/")
  tab.type("Basin", "30")
  tab.type("Cistern", "44")
  tab.type("Tempo", "70")
  expect state(tab, "basin") == "F5" and state(tab, "cistern") == "A3"
  tab.click("Water Hammer")
  expect kept_titles(tab) == ["No. 1"]

  tab.click("No. 1")
  expect ["Basin", "Cistern", "Tempo"].map(label => tab.value(label)) == ["30", "44", "70"]
  tab.click("Water Hammer")
  expect kept_titles(tab) == ["No. 1"]
}

test "one singing tap isn't kept, and nor is playing along with a built-in tune" {
  set_time_limit(120s)
  tab = open_tab("/")
  tab.type("Basin", "30")
  expect state(tab, "basin") == "G5"
  tab.click("Water Hammer")
  expect kept_titles(tab).is_empty()

  tab.type("Tempo", "70")
  tab.type("Basin", "30")
  tab.type("Cistern", "44")
  tab.click("Rising Damp")
  tab.click("Water Hammer")
  expect kept_titles(tab).is_empty() and tab.value("Tempo") == "132"
}

test "a kept tune remembers the tempo that it was left at" {
  set_time_limit(120s)
  tab = open_tab("/")
  keep_lengths(tab, [7])
  tab.click("No. 1")
  tab.type("Tempo", "90")
  (next, tempo) = each(("Water Hammer", "132"), ("No. 1", "90"))
  tab.click(next)
  expect tab.value("Tempo") == tempo
  tab.reload()
  tab.click("No. 1")
  expect tab.value("Tempo") == "90" and kept_titles(tab) == ["No. 1"]
}

test "a tab that's still at a kept tune's old tempo doesn't undo the new one" {
  set_time_limit(120s)
  first = open_tab("/")
  keep_lengths(first, [7])
  first.click("No. 1")
  wait(400ms)
  second = open_tab("/")
  first.type("Tempo", "90")
  if each(true, false) { first.click("Water Hammer") }
  first.close()

  second.type("Basin", "5")
  wait(400ms)
  if each(true, false) { second.reload() }
  second.click("Start afresh")
  second.click("No. 1")
  expect second.value("Tempo") == "90" and kept_titles(second) == ["No. 1"]
}

test "a tune that's removed while it's playing comes back only if it's changed" {
  set_time_limit(120s)
  tab = open_tab("/")
  keep_lengths(tab, [7])
  tab.click("No. 1")
  wait(400ms)
  other = open_tab("/")
  tab.click("Remove No. 1")
  tab.click("Remove")
  if each(true, false) { tab.reload() }
  tab.type("Tempo", "90")
  wait(400ms)
  expect tab.value("Length") == "7"
  other.click("Start afresh")
  wait(400ms)
  expect kept_titles(tab).is_empty()

  is_changed = each(true, false)
  if is_changed { tab.click("Sock") }
  tab.click("Start afresh")
  expect kept_titles(tab).size == if is_changed { 1 } else { 0 }

  // One that's made again from nothing is new.
  keep_lengths(tab, [7])
  expect kept_titles(tab).last() == if is_changed { "No. 3" } else { "No. 2" }
}
