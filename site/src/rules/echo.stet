// What becomes of a pressure pulse when it reaches the end of a pipe.
import ./lane { Strength }
import ./plumbing { Openings, Pipe }
import ./source { Source }

type Percent = Int where 0 <= it <= 100

pub type Heading = outward | streetward

pub fn Heading.reversed(self) -> Heading {
  if self == :outward { :streetward } else { :outward }
}

pub data Pulse { pipe: Pipe, heading: Heading, strength: Strength, source: Source? = none }

// A fitting is named by the pipe that feeds it. This is none if the pulse is leaving for the
// street.
pub fn Pulse.destination(self) -> Pipe? {
  claim result == end_of_way(@pipe, @heading)

  if @heading == :outward { @pipe } else { @pipe.feeder() }
}

// The fittings that a pulse sets off from and arrives at, as it goes one way along a pipe. None is
// the street.
pub spec fn start_of_way(pipe: Pipe, heading: Heading) -> Pipe? {
  if heading == :outward { pipe.feeder() } else { pipe }
}

pub spec fn end_of_way(pipe: Pipe, heading: Heading) -> Pipe? {
  if heading == :streetward { pipe.feeder() } else { pipe }
}

// The echo that an arriving pulse sends one way along one pipe. Only the pipes at its own fitting
// get one.
pub spec fn echo_along(pipe: Pipe, heading: Heading, cause: Pulse, openings: Openings) -> Int {
  claim 0 <= result <= cause.strength

  fitting = end_of_way(cause.pipe, cause.heading)
  if start_of_way(pipe, heading) != fitting { return 0 }
  cause.strength * share_at(fitting, pipe == cause.pipe, openings) / 100
}

// The percentage of a pulse that a fitting sends back, or else on down each of its other pipes.
spec fn share_at(fitting: Pipe?, is_back: Bool, openings: Openings) -> Int {
  claim 0 <= result <= 97

  end = fitting?.end else return 40
  match end {
    :dead_end => 97
    :tap(tap) if openings[Int(tap)] == 0 => 92
    :tap(tap) => 60 - openings[Int(tap)] / 2
    :bend(_) => if is_back { 6 } else { 90 }
    :tee(_, _) => if is_back { 52 } else { 23 }
  }
}

// The pulses that set off from a fitting when one arrives. The first is the reflection.
pub fn echoes(pulse: Pulse, openings: Openings) -> List<Pulse> {
  claim result.size >= 1 and result[0].pipe == pulse.pipe and result[0].heading != pulse.heading

  // SPEC.md's rule, which has to hold whatever the shares are: no reflection is stronger than the
  // pulse that caused it, and nor are all the echoes together.
  claim every echo in result { echo.strength <= pulse.strength }
  claim 100 * result.sum(echo => echo.strength) <= 98 * pulse.strength

  // Each pipe at the fitting gets one echo, which leads away from it, and no other pipe gets any.
  claim every pipe: Pipe {
    every heading: Heading {
      result.count(echo => echo.pipe == pipe and echo.heading == heading)
        == if start_of_way(pipe, heading) == pulse.destination() { 1 } else { 0 }
    }
  }

  claim every echo in result {
    echo.strength == echo_along(echo.pipe, echo.heading, pulse, openings)
  }

  claim every echo in result { echo.source == pulse.source }

  fitting = pulse.destination() else return [reflection(pulse, 40)]
  match fitting.end {
    :dead_end => [reflection(pulse, 97)]
    :tap(tap) => {
      // An open tap lets much of the pulse out with the water.
      opening = openings[Int(tap)]
      [reflection(pulse, if opening == 0 { 92 } else { 60 - opening / 2 })]
    }
    :bend(next) => {
      other = if pulse.pipe == next { fitting } else { next }
      [reflection(pulse, 6), passed_on(pulse, fitting, other, 90)]
    }
    :tee(left, right) => {
      first = if pulse.pipe == left { fitting } else { left }
      second = if pulse.pipe == right { fitting } else { right }
      [
        reflection(pulse, 52),
        passed_on(pulse, fitting, first, 23),
        passed_on(pulse, fitting, second, 23),
      ]
    }
  }
}

fn reflection(pulse: Pulse, percent: Percent) -> Pulse {
  Pulse { ..pulse, heading: pulse.heading.reversed(), strength: pulse.strength * percent / 100 }
}

fn passed_on(pulse: Pulse, fitting: Pipe, pipe: Pipe, percent: Percent) -> Pulse {
  heading: Heading = if pipe == fitting { :streetward } else { :outward }
  Pulse { ..pulse, pipe, heading, strength: pulse.strength * percent / 100 }
}

test "a tee passes a pulse to its two other pipes, whichever it came by" {
  expect echoes(Pulse { pipe: :hot_run, heading: :outward, strength: 1000 }, [0; 6]) == [
    Pulse { pipe: :hot_run, heading: :streetward, strength: 520 },
    Pulse { pipe: :basin, heading: :outward, strength: 230 },
    Pulse { pipe: :hot_link, heading: :outward, strength: 230 },
  ]
  expect echoes(Pulse { pipe: :hot_link, heading: :streetward, strength: 1000 }, [0; 6]) == [
    Pulse { pipe: :hot_link, heading: :outward, strength: 520 },
    Pulse { pipe: :basin, heading: :outward, strength: 230 },
    Pulse { pipe: :hot_run, heading: :streetward, strength: 230 },
  ]
}

test "most of a pulse gets round a bend" {
  expect echoes(Pulse { pipe: :cistern, heading: :streetward, strength: 1000 }, [0; 6]) == [
    Pulse { pipe: :cistern, heading: :outward, strength: 60 },
    Pulse { pipe: :cistern_arm, heading: :streetward, strength: 900 },
  ]
}

test "a tap reflects less the wider it's open" {
  pulse = Pulse { pipe: :basin, heading: :outward, strength: 1000 }
  expect echoes(pulse, [0, 9, 9, 9, 9, 9]).map(echo => echo.strength) == [920]
  expect echoes(pulse, [20, 0, 0, 0, 0, 0]).map(echo => echo.strength) == [500]
  expect echoes(pulse, [100, 0, 0, 0, 0, 0]).map(echo => echo.strength) == [100]
}
