import test_tabs { BoundingBox, BrowserTab, css }
import ../helpers { NoSound, copied_fragment, marks, open_phone }
import ../rules/layout
import ../rules/plumbing { Tap }
import ../rules/tune_code { decode_from_link }
import ../sound/output { Output }

with test_tabs, Output = NoSound {}

// Puts a finger down this share of the way across a control.
fn touch(tab: BrowserTab, target: Str, across: F64 = 0.5, finger: Int = 1) {
  box = tab.bounding_box(target)
  tab.finger_down(target, across * box.width, box.height / 2.0, finger)
}

fn slide(tab: BrowserTab, target: Str, across: F64, finger: Int = 1) {
  box = tab.bounding_box(target)
  tab.finger_move(target, across * box.width, box.height / 2.0, finger)
}

fn scrolled(tab: BrowserTab) -> F64 { -tab.bounding_box(css(".page")).y }

// Brings a control to the middle of the screen, so that no later step has to scroll to reach it.
fn scroll_to(tab: BrowserTab, target: Str) {
  tab.scroll_by(css(".scene"), 0.0, tab.bounding_box(target).y - 400.0)
}

// Swipes up or down from a control, whichever way has room, and expects the page to scroll.
fn scroll_from(tab: BrowserTab, target: Str, across: F64) {
  scroll_to(tab, target)
  touch(tab, target, across)
  (box, before) = (tab.bounding_box(target), scrolled(tab))
  tab.finger_move(target, across * box.width, if before > 100.0 { 200.0 } else { -200.0 })
  tab.finger_up()
  expect (scrolled(tab) - before).abs() > 50.0
}

test "a swipe from a slider only scrolls, and a tap or a sideways drag sets it" {
  set_time_limit(120s)
  tab = open_phone()
  for (slider, value) in [("Length", "4"), ("Tempo", "120"), ("Hot shower", "18")] {
    scroll_from(tab, slider, 0.95)
    expect tab.value(slider) == value
  }

  touch(tab, "Length", 0.95)
  tab.finger_up()
  expect tab.texts(css(".length")) == ["8 ticks"] and tab.value("Length") == "8"
  touch(tab, "Length", 0.95)
  slide(tab, "Length", 0.0)
  expect tab.texts(css(".length")) == ["1 tick"]
  tab.finger_up()
  expect tab.texts(css(".length")) == ["1 tick"] and tab.value("Length") == "1"
}

fn part_of(tab: BrowserTab, tap: Str) -> List<Text> {
  tab.tap("{tap} part")
  marks(tab)
}

fn parts(tab: BrowserTab) -> List<List<Text>> { Tap.all.map(tap => part_of(tab, tap.label)) }

test "scrolling from a slider or from Snap starts no recording, and leaves every part" {
  set_time_limit(120s)
  tab = open_phone()
  tab.tap("Rising Damp")
  before = parts(tab)
  tab.tap("Record")
  for target in ["Bucket", "Snap Basin shut"] { scroll_from(tab, target, 0.8) }
  expect tab.has_text(css(".story"), "The ghost is watching") and parts(tab) == before
}

test "two fingers work two sliders together" {
  set_time_limit(120s)
  tab = open_phone()
  touch(tab, "Basin", 0.1, finger: 1)
  touch(tab, "Cistern", 0.1, finger: 2)
  slide(tab, "Basin", 1.0, finger: 1)
  slide(tab, "Cistern", 0.5, finger: 2)
  expect tab.value("Basin") == "100" and tab.value("Cistern") == "50"
  for finger in [1, 2] { tab.finger_up(finger) }
  expect tab.value("Basin") == "100" and tab.value("Cistern") == "50"
}

// Each is the points that a swipe passes, in pixels from where it starts.
const swipes: List<List<(F64, F64)>> = [
  [(0.0, 100.0)],
  [(-30.0, 40.0), (-90.0, 100.0)],
  [(-12.0, 0.0), (-12.0, 100.0)],
]

// Swipes down from a point of the page, and expects it to scroll, with no change at any moment.
fn expect_only_scrolling(tab: BrowserTab, x: F64, y: F64, swipe: [(F64, F64)]) {
  tab.scroll_by(css("html"), 0.0, max(y - 250.0, 10.0) - scrolled(tab))
  (page, before, untouched) = (css("body"), scrolled(tab), tab.screen())
  always(
    () => tab.screen() == untouched,
    () => {
      tab.finger_down(page, x, y)
      for (right, down) in swipe {
        tab.finger_move(page, x + right, y - before + down + scrolled(tab))
      }

      tab.finger_up()
    },
  )

  expect scrolled(tab) < before
}

test "a swipe that scrolls changes nothing at any moment, whichever control it starts on" {
  set_time_limit(5m)
  tab = open_phone(844, 390)
  tab.tap("Record")
  (controls, swipe) = (css("input, select, .tap-card button"), each(swipes))
  for box in tab.bounding_boxes(controls)
      .map(box => BoundingBox { ..box, y: box.y + scrolled(tab) }) {
    expect_only_scrolling(tab, box.x + 0.9 * box.width, box.y + box.height / 2.0, swipe)
  }
}

test "overlapping presses on two Snaps each knock" {
  set_time_limit(120s)
  tab = open_phone()
  tab.tap("Record")
  touch(tab, "Snap Basin shut", finger: 1)
  touch(tab, "Snap Bath shut", finger: 2)
  for finger in [1, 2] { tab.finger_up(finger) }
  tab.tap("Finish (bar 1)")
  expect part_of(tab, "Basin") == ["Tick 1: knock"] and part_of(tab, "Bath") == ["Tick 1: knock"]
}

test "Snap knocks while another finger holds a slider" {
  set_time_limit(120s)
  tab = open_phone()
  tab.tap("Record")
  touch(tab, "Cistern", 0.1, finger: 1)
  slide(tab, "Cistern", 0.5, finger: 1)
  touch(tab, "Snap Basin shut", finger: 2)
  for finger in [2, 1] { tab.finger_up(finger) }
  tab.tap("Finish (bar 1)")
  expect part_of(tab, "Basin") == ["Tick 1: knock"] and tab.value("Cistern") == "50"
}

// Ends the recording, and counts the times that it shuts the basin, even within one tick.
fn basin_snaps_recorded(tab: BrowserTab) -> Int {
  tab.tap("Stop")
  tab.tap("Copy link")
  (_, code) = copied_fragment(tab).cut('=')
  tune = decode_from_link(code else "") else panic("it's a tune's link")
  tune.moves.count(move => move.tap == :basin and move.manner == :turn and move.opening == 0)
}

const snap_basin = "Snap Basin shut"

test "each press on Snap is recorded just once, whatever another finger holds" {
  set_time_limit(5m)
  tab = open_phone()
  tab.tap("Record")
  scroll_to(tab, snap_basin)
  other =
    each(snap_basin, "Snap Bath shut", "Cistern", css(".tap-bucket .handle"), css(".tap-bath h2"))
  for landing in [[1, 2], [2, 1]] {
    for lifting in [[1, 2], [2, 1]] {
      for finger in landing {
        touch(tab, if finger == 1 { snap_basin } else { other }, finger: finger)
      }

      // A real finger never keeps quite still.
      slide(tab, snap_basin, 0.55, finger: 1)
      for finger in lifting { tab.finger_up(finger) }
    }
  }

  expect basin_snaps_recorded(tab) == if other == snap_basin { 8 } else { 4 }
}

test "a lone finger, the mouse, Enter and Space each snap once, and sliding off doesn't" {
  set_time_limit(120s)
  tab = open_phone()
  tab.click("Record")

  // Space comes first, since Chromium itself loses one that comes just after a tap.
  tab.press_in(snap_basin, "space")
  touch(tab, snap_basin)
  slide(tab, snap_basin, 2.0)
  tab.finger_up()
  tab.tap(snap_basin)
  tab.press_in(snap_basin, "enter")
  tab.tap(snap_basin)
  tab.click(snap_basin)
  tab.drag(snap_basin, css(".tap-bath h2"))
  expect basin_snaps_recorded(tab) == 5
}

const picture = css(".scene svg")

test "on a phone that's held sideways, the picture scrolls the page, and a wheel doesn't" {
  set_time_limit(120s)
  tab = open_phone(844, 390)
  untouched = tab.screen()

  // These are the wall, the floor and the cold drop.
  for (x, y) in [(300.0, 260.0), (150.0, 590.0), (980.0, 150.0)] {
    tab.scroll_by(
      css("html"),
      0.0,
      tab.bounding_box(picture).y + if y > 300.0 { 20.0 } else { 0.0 },
    )
    before = scrolled(tab)
    tab.finger_down(picture, x, y)
    tab.finger_move(picture, x, y - 120.0)
    tab.finger_up()
    expect scrolled(tab) > before + 50.0 and tab.screen() == untouched
  }

  tab.scroll_by(css("html"), 0.0, tab.bounding_box(picture).y)
  (before, scale) = (scrolled(tab), tab.bounding_box(picture).width / 1200.0)
  tab.finger_down(picture, 1118.0, 320.0)
  tab.finger_move(picture, 1118.0, 320.0 - 100.0 / scale)
  tab.finger_up()
  expect tab.value("Cistern") == "40" and scrolled(tab) == before

  tab.finger_down(picture, 980.0, 150.0)
  tab.finger_up()
  expect tab.value("Pipe") == "cold_drop"
}

test "at any size, a swipe on the picture turns the wheel that it starts on, or else only scrolls" {
  set_time_limit(5m)
  (width, height) = each((844, 390), (390, 844), (1280, 500))
  tab = open_phone(width, height)
  box = tab.bounding_box(picture)
  wheels = Tap.all.map(tap => layout.end_of(tap.pipe))

  // A wheel can be grabbed up to 46 from its middle.
  var points = wheels.map(wheel => (wheel.x, wheel.y - 56))
  for x in 70..1200 by 260 {
    for y in [44, 250, 560] { points.push((x, y)) }
  }

  scale = box.width / layout.width
  for (x, y) in points {
    expect_only_scrolling(tab, box.x + scale * F64(x), box.y + scale * F64(y), swipes[0])
  }

  tab.scroll_by(css("html"), 0.0, box.y - scrolled(tab))
  for tap in Tap.all {
    (x, y) = (F64(wheels[Int(tap)].x), F64(wheels[Int(tap)].y) + 38.0)
    opening = tab.value(tap.label).to_int() else panic("a slider has a number")
    tab.finger_down(picture, x, y)
    before = scrolled(tab)
    tab.finger_move(picture, x, y - 50.0 / scale)
    tab.finger_up()
    expect tab.value(tap.label) == "{opening + 20}" and scrolled(tab) == before
  }
}

test "a wheel is turned without scrolling, though another finger landed on the wall first" {
  set_time_limit(120s)
  tab = open_phone(844, 390)
  tab.finger_down(picture, 300.0, 260.0, finger: 1)
  tab.finger_down(picture, 1118.0, 320.0, finger: 2)
  before = scrolled(tab)
  if each(true, false) { tab.finger_up(1) }
  tab.finger_move(picture, 1118.0, 172.0, finger: 2)
  expect tab.value("Cistern") == "40" and scrolled(tab) == before
}
