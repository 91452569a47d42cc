import test_tabs { BrowserTab, css, open_blank_tab, open_tab }
import ./rules/bathroom { Beat }
import ./sound/output { Output }
import ./sound/synth { Cue }

pub data NoSound {}

pub NoSound is Output {
  fn wake(self) {}
  fn play(self, _cue: Cue) {}
}

// With so few frames, a long wait is quicker to test.
pub fn open_slowly() -> BrowserTab {
  tab = open_tab("/")
  tab.set_frame_rate(10)
  tab
}

pub fn open_phone(width: Int = 390, height: Int = 844) -> BrowserTab {
  tab = open_blank_tab()
  tab.add_touch_screen()
  tab.resize(width, height)
  tab.visit("/")
  tab.set_frame_rate(10)
  tab
}

// What a tap's card says, as in "A4 3.10 L/min".
pub fn reading(tab: BrowserTab, tap: Str) -> Text {
  tab.texts(css(".tap-{tap} .reading > *")).join(" ")
}

// Eases the shower off, so that every tap is shut and nothing knocks.
pub fn shut_the_shower(tab: BrowserTab) {
  for label in ["Hot shower", "Cold shower"] {
    tab.type(label, "2")
    test_tabs.wait(200ms)
    tab.type(label, "0")
  }
}

// A tap's note, or its word for why it has none.
pub fn state(tab: BrowserTab, tap: Str) -> Text { tab.texts(css(".tap-{tap} .state")).join("") }

// What the roll shows of the chosen part, as in "Ticks 5 to 8: G4". The knocks come last.
pub fn marks(tab: BrowserTab) -> List<Text> { tab.texts(css(".mark")) }

pub const sheet = css(".stave svg")

// How far down the sheet the middle of a row is, by its name.
pub fn row_named(tab: BrowserTab, name: Str) -> F64 {
  F64(tab.texts(css(".row-names span")).find(name) else panic("there's no such row")) + 0.5
}

// Drags along a row of the chosen part, from one tick to another.
pub fn drag_along(tab: BrowserTab, row: Str, from: Int, to: Int) {
  y = row_named(tab, row)
  tab.point_at(sheet, F64(from) - 0.5, y)
  tab.pointer_down()
  tab.point_at(sheet, F64(to) - 0.5, y)
  tab.pointer_up()
}

pub fn write(tab: BrowserTab, tap: Str, row: Str, from: Int, to: Int) {
  tab.click("{tap} part")
  tab.click("Write")
  drag_along(tab, row, from, to)
}

// Writes a tap's middle note on every tick. It uses the keys, since a drag needs Chromium.
pub fn write_drone(tab: BrowserTab, tap: Str, note: Str) {
  tab.click("{tap} part")
  for key in ["home", "shift+end", "enter"] { tab.press_in(css(".stave"), key) }
  expect marks(tab) == ["Ticks 1 to 64: {note}"]
}

pub fn rub_out(tab: BrowserTab, from: Int, to: Int) {
  tab.click("Rub out")
  drag_along(tab, "knocks", from, to)
}

// What the roll says of each of these ticks, as in "G4 at 48%".
pub fn readings(tab: BrowserTab, from: Int, to: Int) -> List<Text> {
  List.filled_by(to + 1 - from, i => {
    tab.point_at(sheet, F64(from + i) - 0.5, 0.5)
    line = tab.texts(css(".readout .reading")).join("")
    Text(line.strip_prefix("Tick {from + i}: ") else panic("it's of another tick"))
  })
}

// Waits until the ghost has just played this tick. It needs a part to be shown.
pub fn wait_for_tick(tab: BrowserTab, tick: Int) {
  line = "M {tick % 64} 0 V 10"
  expect test_tabs.becomes_true(10s, () => tab.attribute(css(".playhead"), "d") == line)
}

// What follows the "#" in the link that has been copied.
pub fn copied_fragment(tab: BrowserTab) -> Text {
  tab.copied()?.cut('#').1 else panic("no link was copied")
}

// Every beat that the synth has been sent, with its time.
pub fn beats_sent() -> List<(F64, Beat)> { Output.play.calls.flat_map(call => call.args.cue.beats) }

// Each snap that the synth has been sent, as its ticks since the first and its strength.
pub fn snaps_heard() -> List<(Int, Int)> {
  var snaps = List<(Int, Int)>()
  for tick, (_, beat) in beats_sent() {
    for bang in beat.bangs {
      if bang.struck == :snapped_tap { snaps.push((tick, bang.strength)) }
    }
  }

  snaps.map(((tick, strength)) => (tick - snaps[0].0, strength))
}

// Lengthens the bidet's pipe, leaves the bucket running, and records the basin being opened.
pub fn compose(tab: BrowserTab) {
  tab.type("Length", "7")
  tab.type("Tempo", "90")
  tab.type("Bucket", "40")
  tab.click("Record")
  tab.type("Basin", "33")
  tab.click("Finish (bar 1)")
  test_tabs.wait(400ms)
}

pub fn settings(tab: BrowserTab) -> List<Text> {
  ["Length", "Tempo", "Bucket", "Basin"].map(label => tab.value(label))
}

// Keeps a tune for each of these lengths of the bidet's pipe.
pub fn keep_lengths(tab: BrowserTab, lengths: [Int]) {
  for length in lengths {
    tab.type("Length", "{length}")
    tab.click("Start afresh")
  }
}

pub fn kept_titles(tab: BrowserTab) -> List<Text> { tab.texts(css(".kept [aria-pressed]")) }
