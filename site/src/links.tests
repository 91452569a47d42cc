// Copying a tune's link, and opening one.
import test_tabs { open_tab, wait }
import ./helpers { compose, copied_fragment, keep_lengths, kept_titles, settings, state }
import ./rules/ghost { Move }
import ./rules/tune { Tune }
import ./rules/tune_code { encode_for_link }

// These use the real sound, for the reason that saving.tests gives.
with test_tabs

test "a link brings a friend the tune, and doesn't cost them their own" {
  set_time_limit(120s)
  tab = open_tab("/")
  compose(tab)
  tab.click("Copy link")
  expect tab.is_visible("A link to this tune has been copied.")
  fragment = copied_fragment(tab)

  friend = open_tab("/", browser: "friend")
  friend.type("Length", "1")
  wait(400ms)
  friend.close()
  opened = open_tab("/#{fragment}", browser: "friend")
  expect opened.is_visible("Someone has sent you a tune. Press Play.")
  opened.click("Play")
  wait(400ms)
  expect settings(opened) == ["7", "90", "40", "33"]

  opened.type("Tempo", "150")
  wait(400ms)
  opened.reload()
  expect opened.value("Tempo") == "150"
  opened.click("No. 1")
  expect opened.value("Length") == "1"
}

test "a chord's link has its taps and its tempo, and brings no recording" {
  set_time_limit(120s)
  tab = open_tab("/")
  tab.type("Basin", "30")
  tab.type("Cistern", "44")
  tab.type("Tempo", "70")
  tab.click("Copy link")
  fragment = copied_fragment(tab)
  expect fragment == "tune=38.AUYeABISACwBAwECAQIBAQABAQEBAAEBAQMBAQ"

  friend = open_tab("/#{fragment}", browser: "friend")
  expect friend.is_visible("Someone has sent you their bathroom.")
  wait(400ms)
  expect state(friend, "basin") == "F5" and state(friend, "cistern") == "A3"
  expect friend.value("Tempo") == "70" and friend.is_disabled("Play")
  expect kept_titles(friend).is_empty()
}

test "a damaged link is reported, and changes nothing" {
  set_time_limit(120s)
  tab = open_tab("/")
  compose(tab)
  tab.visit("/#tune=AXgAABISAAAB")
  expect tab.is_visible("That link is damaged, so its tune couldn't be opened.")
  expect tab.value("Length") == "7"
}

fn link_with_moves(count: Int) -> Text {
  moves = List.filled_by(count, i => Move { step: i % 64, tap: :bath, opening: i % 101 })
  "/#tune={encode_for_link(Tune { tempo: 150, moves })}"
}

test "a link with 20,000 moves opens, and one with more is refused and changes nothing" {
  set_time_limit(120s)
  tab = open_tab("/")
  keep_lengths(tab, [1])
  compose(tab)
  before = tab.stored(:local, "shower-pipes")
  tab.visit(link_with_moves(20_001))
  wait(400ms)
  expect tab.is_visible("That link is too long, so its tune couldn't be opened.")
  expect settings(tab) == ["7", "90", "40", "33"] and tab.stored(:local, "shower-pipes") == before

  tab.visit(link_with_moves(20_000))
  expect tab.is_visible("Someone has sent you a tune. Press Play.") and tab.value("Tempo") == "150"
}
