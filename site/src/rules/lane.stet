// The knocks that are traveling one way along one pipe.
import ./plumbing { Length, longest }
import ./source { Source, joined }

// A knock's energy. Knocks that travel together add up.
pub type Strength = Int where it >= 0

// How big a knock looks and sounds, from 0 to 1. A hard snap is about 1.
pub fn heft(strength: Strength) -> F64 { min(F64(strength) / 70_000.0, 1.0).sqrt() }

// `waiting[n]` will reach the end of the pipe in n + 1 ticks, and came from `sources[n]`.
pub type Lane { waiting: [Strength; longest], sources: [Source?; longest] }

pub fn Lane.new() -> Lane { Lane { waiting: [0; longest], sources: [none; longest] } }

// What will reach the end of the pipe exactly this many ticks from now.
pub fn Lane.due_in(self, ticks: Int) -> Strength {
  if 1 <= ticks <= longest { @waiting[ticks - 1] } else { 0 }
}

pub fn Lane.next_source(self) -> Source? { @sources[0] }

pub spec fn Lane.total(self) -> Int { @waiting.sum() }

pub fn Lane.send(edit self, strength: Strength, source: Source?, length: Length) {
  claim every ticks: Int {
    @due_in(ticks) == old @due_in(ticks) + if ticks == length { strength } else { 0 }
  }

  @waiting[length - 1] += strength
  @sources[length - 1] = joined(@sources[length - 1], source)
}

// Lets one tick pass, and returns what has reached the end.
pub fn Lane.advance(edit self) -> Strength {
  claim result == old @due_in(1)
  claim every ticks in 1..=longest { @due_in(ticks) == old @due_in(ticks + 1) }

  arrived = @waiting[0]
  for place in 1..longest {
    @waiting[place - 1] = @waiting[place]
    @sources[place - 1] = @sources[place].take()
  }

  @waiting[longest - 1] = 0
  arrived
}
