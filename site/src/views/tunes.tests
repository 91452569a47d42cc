import json
import test_tabs { BrowserTab, css, open_tab, wait }
import ../helpers { NoSound, copied_fragment, state }
import ../rules/shelf { Kept, Shelf }
import ../rules/tune_code { encode }
import ../sound/output { Output }

with test_tabs, Output = NoSound {}

test "a tune sets the pipes and the tempo, and plays until it's pressed again" {
  tab = open_tab("/")
  tab.click("Rising Damp")
  wait(300ms)
  expect state(tab, "bucket") == "A4" and state(tab, "bath") == "A2"
  expect tab.is_visible("108 bpm") and tab.count(css(".pipe-hot_run .sock")) == 1
  expect tab.texts(css(".pieces [aria-pressed=true]")) == ["Rising Damp"]

  tab.click("Rising Damp")
  expect tab.count(css(".singing")) == 0 and tab.count(css(".pieces [aria-pressed=true]")) == 0
}

test "one tune leaves nothing behind in the next" {
  tab = open_tab("/")
  tab.click("Rising Damp")
  wait(300ms)
  tab.click("Three A.M.")
  wait(300ms)
  expect tab.texts(css(".singing h2")) == ["Basin", "Cistern"] and tab.count(css(".cushion")) == 0
}

test "a link that's been cut short is reported, and isn't opened as part of its tune" {
  tab = open_tab("/")
  tab.click("Rising Damp")
  tab.click("Copy link")
  fragment = copied_fragment(tab)

  // This cut falls between two of the ghost's moves.
  friend = open_tab("/#{fragment[..fragment.size - 108]}", browser: "friend")
  expect friend.is_visible("That link is damaged, so its tune couldn't be opened.")
  expect friend.is_disabled("Play") and friend.is_visible("120 bpm")
}

// Fills the shelf, as another tab might.
fn store_tunes(tab: BrowserTab, count: Int) {
  kept = List.filled_by(count, i => {
    var tune = Tune {}
    (tune.pipework.lengths[0], tune.pipework.lengths[1]) = (i % 8 + 1, i / 8 % 8 + 1)
    Kept { number: i + 1, code: encode(tune) }
  })

  tab.store(:local, "shower-pipes", json.encode(Shelf { kept }))
}

test "a long list of tunes scrolls, and doesn't push the ghost down the page" {
  set_time_limit(120s)
  tab = open_tab("/")
  tab.resize(each(320, 1280), 800)
  store_tunes(tab, 15)
  top = tab.bounding_box("Record").y
  store_tunes(tab, 120)
  expect tab.count(css(".kept [aria-pressed]")) == 120 and tab.bounding_box("Record").y == top
  expect not tab.overflows_horizontally(css("html, .panel, .kept"))

  tab.click("No. 120")
  tab.type("Pipe", "Rising main")
  expect tab.value("Length") == "8"
}

test "the whole roll is in view at 1280 by 800, however many tunes are kept" {
  set_time_limit(120s)
  tab = open_tab("/")
  tab.resize(1280, 800)
  store_tunes(tab, each(0, 7, 120))
  for choice in ["Heard", "Bucket part"] {
    tab.click(choice)
    (scene, roll) = (tab.bounding_box(css(".scene")), tab.bounding_box(css(".roll")))
    expect scene.y > 0.0 and roll.y + roll.height <= 800.0
  }
}
