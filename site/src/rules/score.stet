// What the ghost's parts do on each tick, once the lap is repeating.
import ./bathroom { Bathroom }
import ./flow { Flows }
import ./ghost { Ghost, Step, lap, openings_in_lap }
import ./plumbing { Openings, Tap }
import ./song { Sound, sound }
import ./tune { Tune }

// `snapped` are the taps that knock on this tick.
pub data Tick { openings: Openings, flows: Flows, snapped: List<Tap> }

pub fn Tick.sound(self, tap: Tap) -> Sound { sound(tap, @openings[Int(tap)], @flows.out_of(tap)) }

pub type Score { pub readonly ticks: List<Tick> }
  claim @ticks.size == lap

// Has a ghost play one lap in a bathroom of its own, which begins as the lap before would leave it.
// The taps that have no part stay as the tune has them.
pub fn Score.new(tune: Tune) -> Score {
  var openings = tune.openings
  for tap in Tap.all {
    if openings_in_lap(tune.moves, tap) is some(part) { openings[Int(tap)] = part[lap - 1] }
  }

  var room = Bathroom(tune.pipework, openings), ghost = Ghost(tune.moves), ticks = List<Tick>()
  room.settle()
  ghost.play()
  for _ in 0..lap {
    room.make_all(ghost.advance())
    snapped = Tap.all.filter(tap => room.is_snapped(tap))
    _ = room.tick()
    ticks.push(Tick { openings: room.openings, flows: room.flows(), snapped })
  }

  Score { ticks }
}

pub fn Score.has_knock(self, tap: Tap, step: Step) -> Bool { @ticks[step].snapped.has(tap) }

pub fn Score.knocks(self, tap: Tap) -> List<Step> {
  var steps = List<Step>()
  for step in 0..lap {
    if @has_knock(tap, step) { steps.push(step) }
  }

  steps
}

// One or more ticks in a row.
pub data Stretch { first: Step, last: Step } where first <= last

pub fn Stretch.between(one: Step, other: Step) -> Stretch {
  Stretch { first: min(one, other), last: max(one, other) }
}

pub fn Stretch.size(self) -> Int { @last + 1 - @first }

pub data Run { stretch: Stretch, sound: Sound }

// The stretches over which a tap is open and makes the same sound.
pub fn Score.runs(self, tap: Tap) -> List<Run> {
  var runs = List<Run>()
  for step, tick in @ticks {
    made = tick.sound(tap)
    if made == :shut { continue }
    if runs.last() is some(run) and run.sound == made and run.stretch.last == step - 1 {
      runs[runs.size - 1].stretch = Stretch.between(run.stretch.first, step)
    } else {
      runs.push(Run { stretch: Stretch.between(step, step), sound: made })
    }
  }

  runs
}
