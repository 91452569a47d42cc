import test_tabs { BrowserTab, becomes_true, css, open_tab, wait }
import ./helpers { NoSound, reading, shut_the_shower }
import ./sound/synth { Cue }

with test_tabs, Output = NoSound {}

test "a tap dribbles, sings and then gushes as it's opened" {
  tab = open_tab("/")
  shut_the_shower(tab)
  expect reading(tab, "cistern") == "shut 0.00 L/min"

  // The cistern's flow is 1 / (0.0007 + 1 / (18 × opening)), and it sings from 2.80 to 6.40.
  tab.type("Cistern", "19")
  expect reading(tab, "cistern") == "dribbling 2.75 L/min"
  tab.type("Cistern", "20")
  expect reading(tab, "cistern") == "E3 2.87 L/min"
  tab.type("Cistern", "50")
  expect reading(tab, "cistern") == "D4 5.52 L/min"
  tab.type("Cistern", "65")
  expect reading(tab, "cistern") == "gushing 6.43 L/min"
  tab.click("Snap Cistern shut")
  expect reading(tab, "cistern") == "shut 0.00 L/min" and tab.value("Cistern") == "0"
}

test "a second tap steals flow from the first, and bends its note down" {
  tab = open_tab("/")
  shut_the_shower(tab)
  tab.type("Cistern", "50")
  tab.type("Bucket", "40")

  // The branches take 836.7 and 452.6 for each unit of pressure, of which 55.7% is left.
  expect reading(tab, "cistern") == "B3 4.66 L/min"
  expect reading(tab, "bucket") == "D4 2.52 L/min"
  expect tab.texts(css(".singing h2")) == ["Bucket", "Cistern"]
}

const picture = css(".scene svg")

test "a tap in the picture is dragged open, and clicked shut" {
  tab = open_tab("/")
  tab.point_at(picture, 240.0, 335.0)
  tab.pointer_down()
  tab.point_at(picture, 240.0, 235.0)
  tab.pointer_up()
  expect 25 < (tab.value("Basin").to_int() else 0) < 40
  expect tab.count(css(".valve.tap-basin .stream")) == 1
    and tab.count(css(".pipe-basin .water")) == 1

  tab.click(css(".tap-basin .handle"))
  expect tab.value("Basin") == "0"
  expect tab.count(css(".valve.tap-basin .stream")) == 0
    and tab.count(css(".pipe-basin .water")) == 0
}

test "a click on a shut tap sets it singing" {
  tab = open_tab("/")
  tab.click(css(".tap-bath .handle"))
  expect tab.texts(css(".singing h2")) == ["Bath"]
  expect tab.count(css(".notes")) == 1 and tab.count(css(".tap-bath .notes")) == 1
}

test "two fingers turn two taps, and an interrupted touch is no click" {
  tab = open_tab("/")
  tab.finger_down(picture, 240.0, 335.0, finger: 1)
  tab.finger_down(picture, 842.0, 445.0, finger: 2)
  tab.finger_down(picture, 505.0, 325.0, finger: 3)
  tab.finger_move(picture, 240.0, 5.0, finger: 1)
  tab.finger_move(picture, 1190.0, 445.0, finger: 2)
  tab.cancel_touch()
  expect ["Basin", "Bucket", "Hot shower"].map(tap => tab.value(tap)) == ["100", "100", "18"]

  tab.tap(css(".tap-basin .handle"))
  expect tab.value("Basin") == "0"
}

test "a snap sends a bulge up the pipe, which clangs at the bend two ticks later" {
  tab = open_tab("/")
  tab.type("Cistern", "50")
  wait(1s)
  expect tab.count(css(".bulge")) == 0
  tab.click("Snap Cistern shut")
  expect becomes_true(150ms, () => tab.texts(css(".flash")) == ["BANG!"])
  expect tab.count(css(".at-cistern")) == 1 and tab.count(css(".bulge")) == 1

  wait(125ms)
  offset = tab.attribute(css(".pipe-cistern .bulge"), "stroke-dashoffset")?.to_float() else 0.0
  expect -55.0 < offset < -25.0 and tab.texts(css(".flash")) == ["BANG!"]
  wait(150ms)
  expect tab.texts(css(".at-cistern_arm")) == ["clang"]

  wait(10s)
  expect tab.count(css(".bulge")) == 0 and tab.count(css(".flash")) == 0
}

test "easing a tap shut, or snapping one that's shut already, makes no knock" {
  tab = open_tab("/")
  always(
    () => tab.count(css(".flash")) == 0,
    () => {
      shut_the_shower(tab)
      tab.click("Snap Basin shut")
      wait(1s)
    },
  )
}

test "the bather yelps when another tap swings the temperature" {
  tab = open_tab("/")
  wait(1s)
  expect tab.count(css(".outcry")) == 0

  // The shower has 1.99 of hot at 72 °C, and 1.96 of cold at 5 °C.
  expect tab.texts(css(".thermometer")) == ["38.7 °C Just right"]
  tab.type("Cistern", "100")
  wait(200ms)
  expect tab.texts(css(".tap-hot_shower .rate, .tap-cold_shower .rate"))
    == ["1.88 L/min", "1.06 L/min"]
  expect tab.texts(css(".thermometer")) == ["47.8 °C Scalding"]
  expect tab.texts(css(".outcry")) == ["YEEOW!"] and tab.count(css(".bather.scalded .steam")) == 1

  wait(2s)
  expect tab.count(css(".outcry")) == 0
  shut_the_shower(tab)
  expect tab.texts(css(".thermometer")) == ["Left dripping"] and tab.count(css(".spray")) == 0
}

fn last_cue() -> Cue {
  Output.play.calls.last()?.args.cue else panic("there's been no cue")
}

test "the synth is woken by a press, and is told each flow and each bang once" {
  tab = open_tab("/")
  expect Output.wake.calls.is_empty()
  tab.type("Cistern", "100")
  expect last_cue().flows == [0, 0, 188, 106, 0, 731]
  tab.click("Snap Cistern shut")
  expect not Output.wake.calls.is_empty() and last_cue().flows == [0, 0, 199, 196, 0, 0]

  wait(450ms)
  beats = Output.play.calls
    .flat_map(call => call.args.cue.beats)
    .filter(((_, beat)) => beat.bangs.size > 0)
  expect beats.map(((_, beat)) => beat.bangs[0].struck) == [:snapped_tap, :bend]
  expect (beats[1].0 - beats[0].0).is_near(250.0, 0.001)
}

test "the sound follows the volume, and stops while it's muted or the tab is hidden" {
  tab = open_tab("/")
  tab.type("Volume", "50")
  expect last_cue().volume == 0.25
  tab.click("Mute")
  expect last_cue().volume == 0.0
  tab.type("Volume", "100")
  expect last_cue().volume == 1.0
  tab.hide()
  expect last_cue().volume == 0.0
  tab.show()
  expect last_cue().volume == 1.0
}

test "a lengthened pipe gets more loops, and holds a knock for longer" {
  tab = open_tab("/")
  tab.type("Pipe", "Cistern pipe")
  expect tab.texts(css(".length")) == ["2 ticks"]
  tab.type("Length", "7")
  expect tab.texts(css(".length")) == ["7 ticks"]
  expect tab.attribute(css(".pipe-cistern .metal"), "d")?.split_text(" a ").list().size == 7

  tab.type("Cistern", "50")
  tab.click("Snap Cistern shut")
  expect becomes_true(150ms, () => tab.count(css(".at-cistern")) == 1)
  wait(800ms)
  expect tab.count(css(".at-cistern_arm")) == 0
  wait(100ms)
  expect tab.count(css(".at-cistern_arm")) == 1
}

test "a clicked pipe is the one that's cushioned" {
  tab = open_tab("/")
  tab.point_at(picture, 300.0, 44.0)
  tab.pointer_down()
  tab.pointer_up()
  expect tab.value("Pipe") == "ceiling" and tab.texts(css(".length")) == ["4 ticks"]
  tab.click("Towel")
  expect tab.count(css(".cushion")) == 1 and tab.count(css(".pipe-ceiling.chosen .towel")) == 1

  tab.type("Pipe", "Bath pipe")
  expect tab.attribute("Bare", "aria-pressed") == "true"
}

test "the flows at a junction add up on the screen" {
  tab = open_tab("/")
  tab.type("Cistern", "100")
  tab.type("Pipe", "Rising main")
  expect tab.texts(css(".carries")) == ["Carries 10.25 L/min, which splits into 1.88 and 8.37."]
  tab.type("Pipe", "Cold drop")
  expect tab.texts(css(".carries")) == ["Carries 8.37 L/min, which splits into 1.06 and 7.31."]
}

fn state(tab: BrowserTab, tap: Str) -> Text { tab.texts(css(".tap-{tap} .state")).join("") }

test "a held key sings its note, and letting go snaps the tap shut" {
  tab = open_tab("/")
  for (key, tap, note) in [("q", "basin", "E6"), ("s", "bath", "E3"), ("n", "cistern", "G3")] {
    tab.key_down(key)
    tab.key_repeat(key)
    expect state(tab, tap) == note
    tab.key_up(key)
    expect state(tab, tap) == "shut"
    expect becomes_true(150ms, () => tab.texts(css(".at-{tap}")) == ["BANG!"])
  }
}

test "a tap stays open until the last of its keys is let go" {
  tab = open_tab("/")
  tab.key_down("z")
  tab.key_down("q")
  expect state(tab, "basin") == "E6"
  tab.key_up("q")
  expect state(tab, "basin") == "G5"
  tab.key_up("z")
  expect state(tab, "basin") == "shut"
}

test "the browser's own shortcuts leave the taps alone, and Command lets go of held keys" {
  tab = open_tab("/")
  tab.type("Basin", "30")
  tab.press("ctrl+a")
  expect tab.value("Basin") == "30"
  tab.key_down("s")
  tab.press("meta+k")
  expect state(tab, "bath") == "shut"
}
