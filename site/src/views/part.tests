import test_tabs { BrowserTab, css, open_tab, wait }
import ../helpers { NoSound, marks }
import ../sound/output { Output }

with test_tabs, Output = NoSound {}

test "a part is shown at once, bent by the taps as they stand" {
  tab = open_tab("/")
  tab.click("Rising Damp")
  tab.click("Rising Damp")
  tab.click("Bath part")
  expect tab.texts(css(".row-names span")).join(" ")
    == "tick gushes A3 G3 E3 D3 C3 A2 dribbles knocks"
  expect marks(tab) == [
    "Ticks 1 to 8: A2", "Ticks 17 to 24: C3", "Ticks 33 to 40: D3", "Ticks 49 to 52: E3",
    "Ticks 53 to 56: C3", "Tick 9: knock", "Tick 25: knock", "Tick 41: knock", "Tick 57: knock",
  ]

  tab.type("Hot shower", "100")
  expect marks(tab)[0] == "Ticks 1 to 8: dribbling"
}

test "the other parts show faintly, and a tap with no part has no marks" {
  tab = open_tab("/")
  tab.click("Who Flushed?")
  tab.click("Cistern part")
  expect marks(tab)[0] == "Ticks 7 to 12: gushing" and tab.count(css(".other")) == 3
  tab.click("Basin part")
  expect marks(tab) == [] and tab.count(css(".other")) == 4

  // The cistern gushes from the start of tick 7 to the end of 12, in the middle of the second row.
  expect tab.attribute(css(".other.tap-cistern"), "d")?.starts_with("M 6 1.5 H 12 ") == true
}

test "a note is drawn on its row and over its ticks" {
  set_time_limit(120s)
  tab = open_tab("/")
  tab.click("Rising Damp")
  tab.click("Bath part")
  (sheet, name) =
    (tab.bounding_box(css(".sheet svg")), tab.bounding_box(css(".row-names span", text: "D3")))
  mark = tab.bounding_boxes(css(".run"))[2]
  expect (mark.y - name.y).abs() < 1.0 and (mark.x - sheet.x - sheet.width / 2.0).abs() < 1.0
  expect (mark.width - sheet.width / 8.0).abs() < 1.0
}

test "what's been heard is still there after a look at a part" {
  tab = open_tab("/")
  tab.click("Bath part")
  tab.click("Snap Bath shut")
  wait(200ms)
  tab.click("Heard")
  expect tab.attribute(css(".roll .knocks"), "d")?.starts_with("M 0 0 m 0.5 100") == true
}
