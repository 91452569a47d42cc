import test_tabs { BrowserTab, css }
import ./sound/output { Output }
import ./sound/synth { Cue }

pub data NoSound {}

pub NoSound is Output {
  fn wake(self) {}
  fn play(self, _cue: Cue) {}
}

// What a tap's card says, as in "A4 3.10 L/min".
pub fn reading(tab: BrowserTab, tap: Str) -> Text {
  tab.texts(css(".tap-{tap} .reading > *")).join(" ")
}

// Eases the shower off, so that every tap is shut and nothing knocks.
pub fn shut_the_shower(tab: BrowserTab) {
  for label in ["Hot shower", "Cold shower"] {
    tab.type(label, "2")
    test_tabs.wait(200ms)
    tab.type(label, "0")
  }
}

// A tap's note, or its word for why it has none.
pub fn state(tab: BrowserTab, tap: Str) -> Text { tab.texts(css(".tap-{tap} .state")).join("") }

// What the roll shows of the chosen part, as in "Ticks 5 to 8: G4". The knocks come last.
pub fn marks(tab: BrowserTab) -> List<Text> { tab.texts(css(".mark")) }
