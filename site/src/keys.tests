import test_tabs { becomes_true, css, open_tab }
import ./helpers { NoSound, state }
import ./sound/output { Output }

with test_tabs, Output = NoSound {}

test "a held key sings its note, and letting go snaps the tap shut" {
  tab = open_tab("/")
  for (key, tap, note) in [("q", "basin", "E6"), ("s", "bath", "E3"), ("n", "cistern", "G3")] {
    tab.key_down(key)
    tab.key_repeat(key)
    expect state(tab, tap) == note
    tab.key_up(key)
    expect state(tab, tap) == "shut"
    expect becomes_true(150ms, () => tab.texts(css(".at-{tap}")) == ["BANG!"])
  }
}

test "a tap stays open until the last of its keys is let go" {
  tab = open_tab("/")
  tab.key_down("z")
  tab.key_down("q")
  expect state(tab, "basin") == "E6"
  tab.key_up("q")
  expect state(tab, "basin") == "G5"
  tab.key_up("z")
  expect state(tab, "basin") == "shut"
}

test "the browser's own shortcuts leave the taps alone, and Command lets go of held keys" {
  tab = open_tab("/")
  tab.type("Basin", "30")
  tab.press("ctrl+a")
  expect tab.value("Basin") == "30"
  tab.key_down("s")
  tab.press("meta+k")
  expect state(tab, "bath") == "shut"
}
