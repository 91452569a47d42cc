import test_tabs { BrowserTab, css, open_tab, wait }
import ../helpers { NoSound }
import ../sound/output { Output }

with test_tabs, Output = NoSound {}

fn drawn(tab: BrowserTab, part: Str) -> Text { tab.attribute(css(".paper {part}"), "d") else "" }

test "the roll shows each note, knock and yelp at its step, for one lap" {
  tab = open_tab("/")
  wait(560ms)
  expect drawn(tab, ".knocks") == "" and drawn(tab, ".playhead") == "M 4 0 V 100"

  // The cistern sings a shade under D4, which is 26.1 semitones below the top, for two ticks.
  tab.type("Cistern", "56")
  wait(250ms)
  tab.click("Snap Cistern shut")
  wait(375ms)
  expect drawn(tab, ".tap-cistern") == "M 4 0 m 0 46.6 h 1 M 5 0 m 0 46.6 h 1 "
  expect drawn(tab, ".tap-bath") == ""

  // It's snapped on 5.33 L/min, and the knock has lost 1% when it gets to the bend.
  expect drawn(tab, ".knocks") == "M 6 0 m 0.5 100 v -26.2 M 8 0 m 0.5 100 v -26 "
  expect drawn(tab, ".yelps") == "M 4 0 m 0.5 4 v 8 m 0 5 v 0.5 M 8 0 m 0.5 4 v 8 m 0 5 v 0.5 "

  tab.set_frame_rate(8)
  wait(8s)
  expect drawn(tab, ".tap-cistern") == ""
}
