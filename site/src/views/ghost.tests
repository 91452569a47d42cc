import test_tabs { BrowserTab, becomes_true, css, open_tab, wait }
import ../helpers { NoSound, beats_sent, marks, open_slowly, snaps_heard, state, wait_for_tick }
import ../sound/output { Output }

with test_tabs, Output = NoSound {}

// Records the basin at 30% for one second. It returns a second into the lap.
fn record_the_basin(tab: BrowserTab) {
  tab.set_frame_rate(20)
  tab.click("Record")
  wait(1s)
  tab.type("Basin", "30")
  wait(1s)
  tab.click("Snap Basin shut")
}

test "the ghost repeats a recording every four bars, snap and all" {
  tab = open_tab("/")
  expect tab.is_disabled("Play")
  record_the_basin(tab)
  wait(1500ms)
  expect tab.is_visible("Finish (bar 2)")
  wait(5300ms)
  expect tab.value("Basin") == "0"

  for _ in 0..2 {
    wait(700ms)
    expect tab.value("Basin") == "30" and tab.is_visible("Record")
    wait(800ms)
    expect tab.value("Basin") == "0" and tab.texts(css(".at-basin")) == ["BANG!"]
    wait(6500ms)
  }
}

test "a faster tempo shortens the lap" {
  tab = open_tab("/")
  tab.type("Tempo", "180")
  expect tab.is_visible("180 bpm")
  record_the_basin(tab)
  wait(4200ms)
  expect tab.value("Basin") == "0"
  wait(400ms)
  expect tab.value("Basin") == "30"
}

test "a stopped ghost lets go of its own taps without a knock, and leaves the player's" {
  tab = open_tab("/")
  record_the_basin(tab)
  tab.click("Finish (bar 1)")
  tab.type("Bucket", "40")
  expect becomes_true(8s, () => tab.value("Basin") == "30")
  expect tab.count(css(".apparition")) == 1
  tab.click("Stop")
  wait(300ms)
  expect tab.value("Basin") == "0" and tab.value("Bucket") == "40"
  expect tab.count(css(".apparition")) == 0 and tab.count(css(".flash")) == 0

  tab.click("Play")
  wait(300ms)
  expect tab.value("Basin") == "30"
}

test "a canceled recording makes no part" {
  tab = open_tab("/")
  tab.click("Record")
  tab.click("Cancel")
  tab.type("Basin", "30")
  expect tab.is_disabled("Play") and tab.is_visible("Record")
}

test "Hush and Escape quiet every tap, even in the middle of a recording" {
  tab = open_tab("/")
  record_the_basin(tab)
  tab.type("Cold shower", "40")
  tab.click("Hush")
  expect tab.count(css(".singing")) == 0 and tab.is_enabled("Play") and tab.is_visible("Record")

  tab.type("Bath", "30")
  tab.press("escape")
  expect state(tab, "bath") == "shut"
}

test "a recording that opens with a flick is played back with its knock" {
  tab = open_tab("/")
  tab.set_frame_rate(20)
  tab.type("Bath", "50")
  wait(1s)
  tab.click("Record")
  for opening in ["20", "3", "0"] { tab.type("Bath", opening) }
  wait(300ms)
  expect tab.texts(css(".at-bath")) == ["BANG!"]
  wait(8s)
  expect tab.texts(css(".at-bath")) == ["BANG!"]
}

test "recording the shower again doesn't leave the bather without hot water" {
  tab = open_tab("/")
  tab.set_frame_rate(20)
  tab.click("Record")
  for opening in ["19", "18"] { tab.type("Hot shower", opening) }
  tab.click("Finish (bar 1)")

  // This time the shower isn't touched until the third bar.
  tab.click("Record")
  tab.type("Bucket", "1")
  wait(2s)
  expect tab.value("Hot shower") == "18"
  wait(2s)
  tab.type("Hot shower", "19")
  wait(6s)
  expect tab.value("Hot shower") == "18"
    and tab.texts(css(".thermometer")) == ["38.9 °C Just right"]
}

test "a recording's first knock comes back as hard, though other taps were left open" {
  set_time_limit(120s)
  tab = open_tab("/")
  tab.set_frame_rate(20)
  tab.click("Record")
  tab.click("Snap Hot shower shut")
  wait(250ms)
  expect tab.texts(css(".at-hot_shower")) == ["BANG!"]
  wait(750ms)
  for tap in each(["Bath", "Basin"][..], ["Bath"][..]) { tab.type(tap, "100") }
  for _ in 0..2 {
    wait(7250ms)
    expect tab.texts(css(".at-hot_shower")) == ["BANG!"]
    wait(750ms)
  }

  expect snaps_heard() == [(0, 19_900), (64, 19_900), (128, 19_900)]
}

test "a tune that was saved by an earlier version has its first knock too" {
  set_time_limit(120s)

  // This snaps the hot shower, and a second later opens the bath and the basin.
  tab = open_tab("/#tune=AXgAABISAAABAwECAQIBAQABAQEBAAEBAQMBAQAIEgACAAAHAAgBZAAGAAgAZA")
  tab.set_frame_rate(20)
  tab.click("Play")
  wait(9s)
  expect snaps_heard() == [(0, 19_900), (64, 19_900)]
}

test "a tap that's turned just before Record is the same to the player's snap and the ghost's" {
  set_time_limit(120s)
  tab = open_tab("/")
  tab.set_frame_rate(20)
  wait(1s)
  tab.type("Bath", "100")
  tab.click("Record")
  tab.click("Snap Hot shower shut")
  wait(9s)
  expect snaps_heard() == [(0, 10_200), (64, 10_200)]
}

// Presses a button, and gives the tick of the lap and the strength of each of the cistern's snaps
// for this long.
fn cistern_snaps_after(tab: BrowserTab, button: Str, time: Duration) -> List<(Int, Int)> {
  earlier = beats_sent().size
  tab.click(button)
  wait(time)
  var snaps = List<(Int, Int)>()
  for at, (_, beat) in beats_sent()[earlier..] {
    for bang in beat.bangs {
      if bang.struck == :snapped_tap and bang.fitting == :cistern {
        snaps.push((at % lap + 1, bang.strength))
      }
    }
  }

  snaps
}

test "Water Hammer's first snap is on the first lap, however the ghost starts" {
  set_time_limit(120s)
  tab = open_slowly()
  snaps = cistern_snaps_after(tab, "Water Hammer", 8s)
  expect snaps.filter(snap => snap.0 == 1) == [(1, 37_300), (1, 37_300)]
  for button in ["Play", "Record"] {
    tab.click("Stop")
    wait(300ms)
    expect cistern_snaps_after(tab, button, 500ms) == [(1, 37_300)]
  }

  tab.click("Stop")
  tab.type("Cistern", "100")
  wait(300ms)
  expect cistern_snaps_after(tab, "Play", 500ms) == [(1, 37_300)]
}

test "a note that's carried over from tick 64 is sung from tick 1 of the first lap" {
  set_time_limit(120s)
  tab = open_slowly()
  tab.click("Bucket part")
  for _ in 0..5 { tab.press_in(css(".stave"), "down") }
  tab.press_in(css(".stave"), "enter")
  expect marks(tab) == ["Tick 1: knock"]
  tab.click("Record")
  wait_for_tick(tab, 32)
  tab.type("Basin", "33")
  wait(8500ms)
  tab.click("Basin part")
  expect marks(tab) == ["Ticks 1 to 64: G5"]

  tab.click("Stop")
  expect state(tab, "basin") == "shut"
  tab.click("Play")
  wait_for_tick(tab, 1)
  expect state(tab, "basin") == "G5"
}
