import test_tabs { BrowserTab, becomes_true, css, open_tab, wait }
import ./helpers { NoSound, marks, reading, shut_the_shower, state }

with test_tabs, Output = NoSound {}

test "README.md's first tune goes as it says" {
  tab = open_tab("/")
  tab.set_frame_rate(8)
  wait(300ms)
  tab.key_down("a")
  expect state(tab, "basin") == "C6"
  tab.key_up("a")
  wait(125ms)
  expect tab.texts(css(".flash")) == ["BANG!"] and tab.count(css(".bulge")) == 1

  tab.click("Record")
  tab.key_down("a")
  wait(1s)
  tab.key_up("a")
  tab.click("Finish (bar 1)")
  tab.click("Basin part")
  expect marks(tab) == ["Ticks 1 to 8: C6", "Tick 9: knock"]
  wait(7s)
  expect state(tab, "basin") == "shut"
  wait(125ms)
  expect state(tab, "basin") == "C6"
  tab.click("Stop")
  expect state(tab, "basin") == "shut"
}

test "a tap dribbles, sings and then gushes as it's opened" {
  tab = open_tab("/")
  shut_the_shower(tab)
  expect reading(tab, "cistern") == "shut 0.00 L/min"

  // The cistern's flow is 1 / (0.0007 + 1 / (18 × opening)), and it sings from 2.80 to 6.40.
  tab.type("Cistern", "19")
  expect reading(tab, "cistern") == "dribbling 2.75 L/min"
  tab.type("Cistern", "20")
  expect reading(tab, "cistern") == "E3 2.87 L/min"
  tab.type("Cistern", "50")
  expect reading(tab, "cistern") == "D4 5.52 L/min"
  tab.type("Cistern", "65")
  expect reading(tab, "cistern") == "gushing 6.43 L/min"
  tab.click("Snap Cistern shut")
  expect reading(tab, "cistern") == "shut 0.00 L/min" and tab.value("Cistern") == "0"
}

test "a second tap steals flow from the first, and bends its note down" {
  tab = open_tab("/")
  shut_the_shower(tab)
  tab.type("Cistern", "50")
  tab.type("Bucket", "40")

  // The branches take 836.7 and 452.6 for each unit of pressure, of which 55.7% is left.
  expect reading(tab, "cistern") == "B3 4.66 L/min"
  expect reading(tab, "bucket") == "D4 2.52 L/min"
  expect tab.texts(css(".singing h2")) == ["Bucket", "Cistern"]
}

const picture = css(".scene svg")

test "a tap in the picture is dragged open, and clicked shut" {
  tab = open_tab("/")
  tab.point_at(picture, 240.0, 335.0)
  tab.pointer_down()
  tab.point_at(picture, 240.0, 235.0)
  tab.pointer_up()
  expect 25 < (tab.value("Basin").to_int() else 0) < 40
  expect tab.count(css(".valve.tap-basin .stream")) == 1
    and tab.count(css(".pipe-basin .water")) == 1

  tab.click(css(".tap-basin .handle"))
  expect tab.value("Basin") == "0"
  expect tab.count(css(".valve.tap-basin .stream")) == 0
    and tab.count(css(".pipe-basin .water")) == 0
}

test "a wheel that's dragged down and to the right isn't snapped shut" {
  tab = open_tab("/")
  tab.type("Basin", "30")
  tab.point_at(picture, 240.0, 335.0)
  tab.pointer_down()
  tab.point_at(picture, 300.0, 395.0)
  tab.pointer_up()
  expect tab.value("Basin") == "30"
}

// How far the half-open basin is left open, by a press on its wheel that moves this far.
fn after_press(tab: BrowserTab, right: Int, up: Int) -> Int {
  tab.type("Basin", "50")
  tab.point_at(picture, 240.0, 335.0)
  tab.pointer_down()
  tab.point_at(picture, F64(240 + right), F64(335 - up))
  tab.pointer_up()
  tab.value("Basin").to_int() else panic("a slider has a number")
}

test "whichever way a press on a wheel strays, a wobble is a click and a drag isn't" {
  set_time_limit(120s)
  tab = open_tab("/")
  for (right, up) in [(1, 0), (1, 1), (0, 1), (-1, 1), (-1, 0), (-1, -1), (0, -1), (1, -1)] {
    expect after_press(tab, 5 * right, 5 * up) == 0
    dragged = after_press(tab, 30 * right, 30 * up)
    expect dragged > 0 and (dragged - 50).clamp(-1, 1) == (right + up).clamp(-1, 1)
  }
}

test "a click on a shut tap sets it singing" {
  tab = open_tab("/")
  tab.click(css(".tap-bath .handle"))
  expect tab.texts(css(".singing h2")) == ["Bath"]
  expect tab.count(css(".notes")) == 1 and tab.count(css(".tap-bath .notes")) == 1
}

test "two fingers turn two taps, and an interrupted touch is no click" {
  tab = open_tab("/")

  // A turn takes 250 pixels, which the picture has room for in a window this high.
  tab.resize(1280, 900)
  tab.finger_down(picture, 240.0, 335.0, finger: 1)
  tab.finger_down(picture, 842.0, 445.0, finger: 2)
  tab.finger_down(picture, 505.0, 325.0, finger: 3)
  tab.finger_move(picture, 240.0, 5.0, finger: 1)
  tab.finger_move(picture, 1190.0, 445.0, finger: 2)
  tab.cancel_touch()
  expect ["Basin", "Bucket", "Hot shower"].map(tap => tab.value(tap)) == ["100", "100", "18"]

  tab.tap(css(".tap-basin .handle"))
  expect tab.value("Basin") == "0"
}

test "a snap sends a bulge up the pipe, which clangs at the bend two ticks later" {
  tab = open_tab("/")
  tab.type("Cistern", "50")
  wait(1s)
  expect tab.count(css(".bulge")) == 0
  tab.click("Snap Cistern shut")
  expect becomes_true(150ms, () => tab.texts(css(".flash")) == ["BANG!"])
  expect tab.count(css(".at-cistern")) == 1 and tab.count(css(".bulge")) == 1

  wait(125ms)
  offset = tab.attribute(css(".pipe-cistern .bulge"), "stroke-dashoffset")?.to_float() else 0.0
  expect -55.0 < offset < -25.0 and tab.texts(css(".flash")) == ["BANG!"]
  wait(150ms)
  expect tab.texts(css(".at-cistern_arm")) == ["clang"]

  wait(10s)
  expect tab.count(css(".bulge")) == 0 and tab.count(css(".flash")) == 0
}

test "easing a tap shut makes no knock" {
  tab = open_tab("/")
  always(
    () => tab.count(css(".flash")) == 0,
    () => {
      shut_the_shower(tab)
      wait(1s)
    },
  )
}

test "the bather yelps when another tap swings the temperature" {
  tab = open_tab("/")
  wait(1s)
  expect tab.count(css(".outcry")) == 0

  // The shower has 1.99 of hot at 72 °C, and 1.96 of cold at 5 °C.
  expect tab.texts(css(".thermometer")) == ["38.7 °C Just right"]
  tab.type("Cistern", "100")
  wait(200ms)
  expect tab.texts(css(".tap-hot_shower .rate, .tap-cold_shower .rate"))
    == ["1.88 L/min", "1.06 L/min"]
  expect tab.texts(css(".thermometer")) == ["47.8 °C Scalding"]
  expect tab.texts(css(".outcry")) == ["YEEOW!"] and tab.count(css(".bather.scalded .steam")) == 1

  wait(2s)
  expect tab.count(css(".outcry")) == 0
  shut_the_shower(tab)
  expect tab.texts(css(".thermometer")) == ["Left dripping"] and tab.count(css(".spray")) == 0
}

test "the page fits a phone, and a laptop shows the picture and the taps together" {
  tab = open_tab("/")
  for width in [320, 390, 768, 1160] {
    tab.resize(width, 800)
    expect not tab.overflows_horizontally(css("html, .tap-card, .panel"))
  }

  tab.resize(1366, 680)
  cards = tab.bounding_box(css(".cards"))
  expect cards.y + cards.height <= 680.0
}

test "Snap on a tap that's shut flings it open and shut, for one knock" {
  tab = open_tab("/")
  tab.click("Snap Basin shut")
  wait(200ms)
  expect tab.texts(css(".flash")) == ["BANG!"] and tab.value("Basin") == "0"
}

test "the needle follows the flow, and the wheel follows the opening" {
  tab = open_tab("/")
  shut_the_shower(tab)

  // A flow of 5.52 is 272 of the 360 across the cistern's range, which runs from -45° to 45°.
  tab.type("Cistern", "50")
  expect tab.attribute(css(".tap-cistern .needle"), "style")?.contains("rotate: 23deg") == true
  expect tab.attribute(css(".tap-cistern .wheel"), "style")?.contains("rotate: 150deg") == true
}

test "a knock waits while the tab is hidden, and then goes on" {
  tab = open_tab("/")
  tab.click("Snap Cistern shut")
  wait(150ms)
  tab.hide()
  wait(1m)
  tab.show()
  expect becomes_true(300ms, () => tab.texts(css(".at-cistern_arm")) == ["clang"])
}

test "the speech bubble hides no pipe, no wheel, and not the ghost" {
  set_time_limit(120s)
  tab = open_tab("/")
  tab.set_reduced_motion(true)
  tab.click("Bucket part")
  tab.press_in(css(".stave"), "enter")
  tab.click("Play")
  wait(2s)
  tab.type("Cistern", "100")
  wait(200ms)
  bubble = tab.bounding_box(css(".outcry"))
  expect tab.bounding_boxes(css(".pipe, .rim-outline, .apparition"))
    .all(box => not box.overlaps(bubble))
}
