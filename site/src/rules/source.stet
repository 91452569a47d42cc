// Which snap a knock came from. A loose pipe needs to know, so as not to bang louder than that.
import ./lane { Strength }
import ./plumbing { Cushion, Length, Pipe }

// A snap as it was heard. `tick` tells it from others that are just like it.
pub data Snap { tick: Int, pipe: Pipe, strength: Strength, length: Length, cushion: Cushion }

// If the pulses of several snaps have met, these are the strongest snap and the next.
pub data Source { snap: Snap, second: Snap? = none }

// The source of two knocks that meet in step.
pub fn joined(one: Source?, other: Source?) -> Source? {
  // A snap's echoes that meet each other are still of that snap alone.
  claim if one == other and one?.second is none { result == one }
  claim (result is none) == (one is none and other is none)

  added = other else return one
  both = (one else return other).including(added.snap)
  both.including(added.second else return both)
}

fn Source.including(self, snap: Snap) -> Source {
  if snap.strength > @snap.strength { return Source { snap, second: @snap } }
  if snap == @snap or (@second is some(second) and second.strength >= snap.strength) { return self }
  Source { ..self, second: snap }
}

test "knocks that meet keep their two strongest snaps, and count each once" {
  weak = Snap { tick: 1, pipe: :bath, strength: 10_000, length: 2, cushion: :bare }
  (twin, middling) = (Snap { ..weak, tick: 5 }, Snap { ..weak, strength: 20_000 })
  (alone, strong) = (Source { snap: weak }, Snap { ..weak, strength: 30_000 })
  expect joined(alone, alone) == alone and joined(none, alone) == alone
  expect joined(alone, Source { snap: twin }) == Source { snap: weak, second: twin }

  pair = Source { snap: strong, second: middling }
  expect joined(alone, pair) == pair and joined(pair, alone) == pair
}
