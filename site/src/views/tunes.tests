import test_tabs { css, open_tab, wait }
import ../helpers { NoSound, state }
import ../sound/output { Output }

with test_tabs, Output = NoSound {}

test "a tune sets the pipes and the tempo, and plays until it's pressed again" {
  tab = open_tab("/")
  tab.click("Rising Damp")
  wait(300ms)
  expect state(tab, "bucket") == "A4" and state(tab, "bath") == "A2"
  expect tab.is_visible("108 bpm") and tab.count(css(".pipe-hot_run .sock")) == 1
  expect tab.texts(css(".pieces [aria-pressed=true]")) == ["Rising Damp"]

  tab.click("Rising Damp")
  expect tab.count(css(".singing")) == 0 and tab.count(css(".pieces [aria-pressed=true]")) == 0
}

test "one tune leaves nothing behind in the next" {
  tab = open_tab("/")
  tab.click("Rising Damp")
  wait(300ms)
  tab.click("Three A.M.")
  wait(300ms)
  expect tab.texts(css(".singing h2")) == ["Basin", "Cistern"] and tab.count(css(".cushion")) == 0
}

test "a link that's been cut short is reported, and isn't opened as part of its tune" {
  tab = open_tab("/")
  tab.click("Rising Damp")
  tab.click("Copy link")
  fragment = tab.copied()?.cut('#').1 else panic("no link was copied")

  // This cut falls between two of the ghost's moves.
  friend = open_tab("/#{fragment[..fragment.size - 108]}", browser: "friend")
  expect friend.is_visible("That link is damaged, so its tune couldn't be opened.")
  expect friend.is_disabled("Play") and friend.is_visible("120 bpm")
}
