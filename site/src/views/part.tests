import test_tabs { BrowserTab, css, open_tab, wait }
import ../helpers {
  NoSound, drag_along, marks, open_phone, open_slowly, reading, readings, row_named, rub_out, sheet,
  snaps_heard, wait_for_tick, write,
}
import ../sound/output { Output }

with test_tabs, Output = NoSound {}

test "a part is shown at once, bent by the taps as they stand" {
  tab = open_tab("/")
  tab.click("Rising Damp")
  tab.click("Rising Damp")
  tab.click("Bath part")
  expect tab.texts(css(".row-names span")).join(" ")
    == "tick gushes A3 G3 E3 D3 C3 A2 dribbles knocks"
  expect marks(tab) == [
    "Ticks 1 to 8: A2", "Ticks 17 to 24: C3", "Ticks 33 to 40: D3", "Ticks 49 to 52: E3",
    "Ticks 53 to 56: C3", "Tick 9: knock", "Tick 25: knock", "Tick 41: knock", "Tick 57: knock",
  ]

  tab.type("Hot shower", "100")
  expect marks(tab)[0] == "Ticks 1 to 8: dribbling"
}

test "a built-in tune's parts are shown once it's stopped, with a knock only for each snap" {
  tab = open_slowly()
  tab.click("Three A.M.")
  tab.click("Stop")
  tab.click("Bucket part")
  expect marks(tab) == ["Ticks 21 to 24: E4", "Ticks 25 to 28: G4", "Tick 29: knock"]
  tab.click("Cistern part")
  expect marks(tab) == [
    "Ticks 1 to 16: A3", "Ticks 17 to 32: C4", "Ticks 33 to 44: D4", "Ticks 53 to 60: E3",
    "Tick 45: knock",
  ]
}

test "the other parts show faintly, and a tap with no part has no marks" {
  tab = open_tab("/")
  tab.click("Who Flushed?")
  tab.click("Cistern part")
  expect marks(tab)[0] == "Ticks 7 to 12: gushing" and tab.count(css(".other")) == 3
  tab.click("Basin part")
  expect marks(tab) == [] and tab.count(css(".other")) == 4

  // The cistern gushes from the start of tick 7 to the end of 12, in the middle of the second row.
  expect tab.attribute(css(".other.tap-cistern"), "d")?.starts_with("M 6 1.5 H 12 ") == true
}

test "a note is drawn on its row and over its ticks" {
  set_time_limit(120s)
  tab = open_tab("/")
  tab.click("Rising Damp")
  tab.click("Bath part")
  (paper, name) = (tab.bounding_box(sheet), tab.bounding_box(css(".row-names span", text: "D3")))
  mark = tab.bounding_boxes(css(".run"))[2]
  expect (mark.y - name.y).abs() < 1.0 and (mark.x - paper.x - paper.width / 2.0).abs() < 1.0
  expect (mark.width - paper.width / 8.0).abs() < 1.0
}

test "what's been heard is still there after a look at a part" {
  tab = open_tab("/")
  tab.click("Bath part")
  tab.click("Snap Bath shut")
  wait(200ms)
  tab.click("Heard")
  expect tab.attribute(css(".roll .knocks"), "d")?.starts_with("M 0 0 m 0.5 100") == true
}

test "a written note is shown before Play, and sung on every lap, with a knock if one's put" {
  set_time_limit(120s)
  tab = open_slowly()
  write(tab, "Bucket", "G4", 5, 8)
  expect marks(tab) == ["Ticks 5 to 8: G4"]
  tab.click("Play")
  for _ in 0..2 {
    for tick in [4, 5, 8, 9] {
      wait_for_tick(tab, tick)
      expect (tab.value("Bucket"), reading(tab, "bucket"))
        == if tick is 5 | 8 { ("48", "G4 3.57 L/min") } else { ("0", "shut 0.00 L/min") }
    }
  }

  drag_along(tab, "knocks", 9, 9)
  expect marks(tab) == ["Ticks 5 to 8: G4", "Tick 9: knock"]
  wait_for_tick(tab, 8)
  expect snaps_heard() == []
  wait(8500ms)
  expect snaps_heard() == [(0, 35_700), (64, 35_700)]
  drag_along(tab, "knocks", 9, 9)
  expect marks(tab) == ["Ticks 5 to 8: G4"]
}

test "a second part bends the first, and the roll shows that" {
  set_time_limit(120s)
  tab = open_slowly()
  write(tab, "Bucket", "G4", 5, 8)
  write(tab, "Cistern", "C4", 12, 7)
  expect readings(tab, 6, 9) == ["shut at 0%", "C4 at 64%", "C4 at 64%", "C4 at 49%"]
  tab.click("Bucket part")
  expect marks(tab) == ["Ticks 5 to 6: G4", "Ticks 7 to 8: C♯4"]
  expect readings(tab, 6, 7) == ["G4 at 48%", "C♯4 at 48%"] and tab.count(css(".bent")) == 1
}

test "a note that's short of water shows what it really sings" {
  set_time_limit(120s)
  tab = open_slowly()
  tab.type("Cistern", "100")
  write(tab, "Bucket", "C5", 1, 4)
  expect marks(tab) == ["Ticks 1 to 4: G4"] and readings(tab, 1, 1) == ["G4 at 100%"]
  expect tab.value("Cistern") == "100"
}

test "a rub is heard from the next tick, with no bang, and the lap goes on" {
  set_time_limit(120s)
  tab = open_slowly()
  write(tab, "Hot shower", "A4", 1, 64)
  tab.click("Play")
  wait_for_tick(tab, 30)
  expect tab.value("Hot shower") == "36"
  rub_out(tab, 17, 64)
  wait(200ms)
  expect tab.value("Hot shower") == "18" and reading(tab, "hot_shower") == "dribbling 1.99 L/min"
  expect marks(tab) == ["Ticks 1 to 16: A4", "Ticks 17 to 64: dribbling"]
  expect tab.attribute(css(".playhead"), "d") is some("M 31 0 V 10" | "M 32 0 V 10")
  wait_for_tick(tab, 1)
  expect tab.value("Hot shower") == "36" and snaps_heard() == []
}

test "rubbing out the last part rests the ghost, and quiets its tap" {
  set_time_limit(120s)
  tab = open_slowly()
  write(tab, "Bath", "E3", 1, 64)
  tab.click("Play")
  wait_for_tick(tab, 2)
  rub_out(tab, 1, 64)
  wait(200ms)
  expect tab.is_disabled("Play") and tab.value("Bath") == "0" and snaps_heard() == []
}

test "there's no editing during a recording" {
  set_time_limit(120s)
  tab = open_slowly()
  tab.click("Bucket part")
  tab.click("Record")
  drag_along(tab, "G4", 5, 8)
  tab.type("Basin", "30")
  drag_along(tab, "knocks", 9, 9)
  expect marks(tab) == [] and tab.is_visible("There's no editing during a recording.")
  tab.click("Finish (bar 1)")
  drag_along(tab, "knocks", 9, 9)
  expect marks(tab) == ["Tick 9: knock"]
}

test "a drag may stray off its row and the sheet, and one that's interrupted does nothing" {
  set_time_limit(120s)
  tab = open_slowly()
  tab.click("Bucket part")
  tab.finger_down(sheet, 60.5, row_named(tab, "G4"))
  tab.finger_move(sheet, 50.5, row_named(tab, "G4"))
  expect tab.is_visible("Ticks 51 to 61") and tab.is_visible(css(".cursor"))
  tab.cancel_touch()
  expect marks(tab) == [] and not tab.is_visible(css(".cursor"))

  tab.point_at(sheet, 60.5, row_named(tab, "G4"))
  tab.pointer_down()
  tab.point_at(sheet, 70.0, -2.0)
  tab.pointer_up()
  expect marks(tab) == ["Ticks 61 to 64: G4"]
}

fn press_all(tab: BrowserTab, keys: Str) {
  for key in keys.split(' ') { tab.press(key) }
}

test "a part is chosen, written and rubbed out by keyboard alone" {
  set_time_limit(120s)
  tab = open_slowly()
  tab.focus("Heard")
  press_all(tab, "right right right")
  for _ in 0..8 {
    if not tab.is_focused(css(".stave")) { tab.press("tab") }
  }

  press_all(tab, "down shift+end enter")
  expect marks(tab) == ["Ticks 1 to 64: A4"]
  tab.press_in("Play", "enter")
  wait_for_tick(tab, 30)
  expect tab.value("Hot shower") == "36"
  tab.focus(css(".stave"))
  press_all(tab, "home pagedown shift+end delete")
  wait(200ms)
  expect marks(tab) == ["Ticks 1 to 16: A4", "Ticks 17 to 64: dribbling"]
  expect tab.value("Hot shower") == "18" and snaps_heard() == []
  expect tab.attribute(css(".playhead"), "d") is some("M 31 0 V 10" | "M 32 0 V 10")
}

test "the keys reach the top note and the knocks, and stop at the sheet's edges" {
  tab = open_slowly()
  tab.click("Bucket part")
  tab.focus(css(".stave"))
  press_all(tab, "left up up up shift+right space")
  press_all(tab, "end right down down down down down down down enter")
  expect marks(tab) == ["Ticks 1 to 2: C5", "Tick 64: knock"]
  expect tab.texts(css(".readout .reading")) == ["Tick 64: a knock, then shut at 0%"]
  press_all(tab, "enter pageup pageup pageup pageup backspace")
  expect marks(tab) == ["Tick 2: C5"]

  tab.click("Record")
  tab.press_in(css(".stave"), "enter")
  expect marks(tab) == ["Tick 2: C5"]
}

fn swipe(tab: BrowserTab, row: Str, from: Int, to: Int) {
  tab.finger_down(sheet, F64(from) - 0.5, row_named(tab, row))
  tab.finger_move(sheet, F64(to) - 0.5, row_named(tab, row))
  tab.finger_up()
}

test "a part is written and rubbed out by touch, on a screen 390 wide" {
  set_time_limit(120s)
  tab = open_phone()
  tab.tap("Hot shower part")
  expect not tab.overflows_horizontally(css("html, .roll"))
  swipe(tab, "A4", 1, 64)
  tab.tap("Play")
  tab.tap("Rub out")
  wait_for_tick(tab, 30)
  expect tab.value("Hot shower") == "36"
  swipe(tab, "A4", 17, 64)
  wait(200ms)
  expect marks(tab) == ["Ticks 1 to 16: A4", "Ticks 17 to 64: dribbling"]
  expect tab.value("Hot shower") == "18" and snaps_heard() == []
}

test "one bar fills a phone's roll, so that a finger can hit one tick" {
  set_time_limit(120s)
  tab = open_phone()
  tab.tap("Bucket part")
  tab.tap("Bar 3")
  swipe(tab, "G4", 34, 35)
  swipe(tab, "knocks", 48, 48)
  expect marks(tab) == ["Ticks 34 to 35: G4", "Tick 48: knock"]
  run = tab.bounding_box(css(".run"))
  expect run.width > 40.0 and run.height >= 24.0 and 0.0 < run.x < 100.0
  expect not tab.overflows_horizontally(css("html"))
}

fn knocks_on(ticks: [Int]) -> List<Text> { ticks.map(tick => "Tick {tick}: knock") }

test "a drag along the knocks puts one on each tick, or takes them off if it began on one" {
  set_time_limit(120s)
  tab = open_slowly()
  write(tab, "Basin", "knocks", 5, 8)
  expect marks(tab) == knocks_on([5, 6, 7, 8])
  drag_along(tab, "knocks", 6, 10)
  expect marks(tab) == knocks_on([5])
  drag_along(tab, "knocks", 7, 4)
  expect marks(tab) == knocks_on([4, 5, 6, 7])
  tab.click("Undo")
  expect marks(tab) == knocks_on([5])
}

test "a second finger on the roll writes nothing, and doesn't end the first one's drag" {
  set_time_limit(120s)
  tab = open_phone()
  tab.tap("Basin part")
  tab.finger_down(sheet, 4.5, row_named(tab, "C6"), finger: 1)
  tab.finger_move(sheet, 19.5, row_named(tab, "C6"), finger: 1)
  tab.finger_down(sheet, 39.5, row_named(tab, "G5"), finger: 2)
  tab.finger_up(2)
  expect marks(tab) == []
  tab.finger_up(1)
  expect marks(tab) == ["Ticks 5 to 20: C6"]
}

test "the bar that's shown follows the keys" {
  set_time_limit(120s)
  tab = open_phone()
  tab.tap("Bucket part")
  tab.tap("Bar 1")
  tab.focus(css(".stave"))
  for (key, tick, shown) in [("pagedown", 17, "Bar 2"), ("end", 64, "Bar 4")] {
    tab.press(key)
    expect tab.texts(css(".readout .reading")) == ["Tick {tick}: no part yet"]
    expect tab.texts(css(".zoom [aria-pressed=true]")) == [shown]
  }

  tab.press("enter")
  expect marks(tab) == ["Tick 64: G4"]
  expect tab.bounding_box(css(".run")).overlaps(tab.bounding_box(css(".stave")))
}
