// Which snap a knock came from. A loose pipe needs to know, so as not to bang louder than that.
import ./lane { Strength }
import ./plumbing { Cushion, Length, Pipe }

// A snap as it was heard. `tick` tells it from others that are just like it.
pub data Snap { tick: Int, pipe: Pipe, strength: Strength, length: Length, cushion: Cushion }

type Percent = Int where 1 <= it <= 100

// `percent` is how much of the knock is known to be from `snap`. It's 100 until another's meets it.
pub data Source { snap: Snap, percent: Percent = 100 }

// How strong the snap would have had to be, to make the whole knock by itself.
pub fn Source.whole_strength(self) -> Strength { @snap.strength * 100 / @percent }

// The source of two knocks that meet in step, each given with its strength. Of two different snaps,
// it keeps the one that gave more.
pub fn joined(first: (Source?, Strength), second: (Source?, Strength)) -> Source? {
  one = first.0 else return second.0
  other = second.0 else return one
  (from_one, from_other) = (one.percent * first.1, other.percent * second.1)
  part = if one.snap == other.snap { from_one + from_other } else { max(from_one, from_other) }
  if part == 0 { return one }
  Source {
    snap: if from_one >= from_other { one.snap } else { other.snap },
    percent: part.ceil_div(first.1 + second.1),
  }
}

test "knocks that meet keep the snap that gave more, and how much that was" {
  early = Snap { tick: 1, pipe: :bath, strength: 30_000, length: 2, cushion: :bare }
  late = Snap { ..early, tick: 5 }
  (one, other) = (Source { snap: early }, Source { snap: late })
  expect joined((one, 1000), (one, 3000)) == one and joined((none, 0), (other, 900)) == other

  mixed = Source { snap: late, percent: 75 }
  expect joined((one, 1000), (other, 3000)) == mixed and joined((other, 3000), (one, 1000)) == mixed
  expect mixed.whole_strength() == 40_000
  expect joined((mixed, 4000), (other, 1000)) == Source { snap: late, percent: 80 }
}
