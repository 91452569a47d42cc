import test_tabs { becomes_true, css, open_tab, wait }
import ../helpers { NoSound }
import ../sound/output { Output }

with test_tabs, Output = NoSound {}

test "a lengthened pipe gets more loops, and holds a knock for longer" {
  tab = open_tab("/")
  tab.type("Pipe", "Cistern pipe")
  expect tab.texts(css(".length")) == ["2 ticks"]
  tab.type("Length", "7")
  expect tab.texts(css(".length")) == ["7 ticks"]
  expect tab.attribute(css(".pipe-cistern .metal"), "d")?.split_text(" a ").list().size == 7

  tab.type("Cistern", "50")
  tab.click("Snap Cistern shut")
  expect becomes_true(150ms, () => tab.count(css(".at-cistern")) == 1)
  wait(800ms)
  expect tab.count(css(".at-cistern_arm")) == 0
  wait(100ms)
  expect tab.count(css(".at-cistern_arm")) == 1
}

test "a clicked pipe is the one that's cushioned" {
  tab = open_tab("/")
  tab.point_at(css(".scene svg"), 300.0, 44.0)
  tab.pointer_down()
  tab.pointer_up()
  expect tab.value("Pipe") == "ceiling" and tab.texts(css(".length")) == ["4 ticks"]
  tab.click("Towel")
  expect tab.count(css(".cushion")) == 1 and tab.count(css(".pipe-ceiling.chosen .towel")) == 1

  tab.type("Pipe", "Bath pipe")
  expect tab.attribute("Bare", "aria-pressed") == "true"
}

test "the flows at a junction add up on the screen" {
  tab = open_tab("/")
  tab.type("Cistern", "100")
  tab.type("Pipe", "Rising main")
  expect tab.texts(css(".carries")) == ["Carries 10.25 L/min, which splits into 1.88 and 8.37."]
  tab.type("Pipe", "Cold drop")
  expect tab.texts(css(".carries")) == ["Carries 8.37 L/min, which splits into 1.06 and 7.31."]
}

test "the four choices fit in their panel" {
  set_time_limit(120s)
  tab = open_tab("/")
  width = each(320, 390, 600, 1280)
  tab.resize(width, 800)
  group = tab.bounding_box(css(".setting > .segmented"))
  var right = group.x
  for label in ["Bare", "Sock", "Towel", "Loose"] {
    box = tab.bounding_box(label)
    expect box.x >= right and (width < 1280 or box.y + box.height <= 800.0)
    right = box.x + box.width
  }

  expect right <= group.x + group.width
  expect not tab.overflows_horizontally(css("html, .panel, .setting button"))
}

test "a loose pipe's thunk has a bigger flash, and a longer mark under Heard" {
  // The knock's heft is 0.147, and 2.16 times that doubles its peak at the speaker.
  (choice, radius, mark) = each(("Bare", 25.3, "-4.4"), ("Loose", 31.4, "-9.5"))
  tab = open_tab("/")
  tab.type("Pipe", "Old radiator pipe")
  tab.click(choice)
  tab.type("Pipe", "Hot link")
  tab.click("Towel")
  tab.type("Basin", "41")
  tab.click("Snap Basin shut")
  expect becomes_true(2s, () => tab.count(css(".at-radiator")) == 1)
  expect tab.attribute(css(".at-radiator circle"), "r")?.to_float()?.round_to(1) == radius
  expect tab.attribute(css(".paper .knocks"), "d")?.ends_with("M 8 0 m 0.5 100 v {mark} ") == true
}
