// All the pressure pulses that are in the pipes.
import ./echo { Heading, Pulse, echoes }
import ./lane { Lane, Strength }
import ./plumbing { Length, Openings, Pipe, Pipework, longest, pipe_count }

// A pulse that's weaker than this dies out. A good snap makes one of about 50,000.
const faintest = 900

const lane_count = 2 * pipe_count

pub type Knocks { lanes: List<Lane> = List.filled(lane_count, Lane()) }
  claim @lanes.size == lane_count

pub fn Knocks.new() -> Knocks { Knocks {} }

fn lane_number(pipe: Pipe, heading: Heading) -> Int { 2 * Int(pipe) + Int(heading) }

fn Knocks.lane(self, pipe: Pipe, heading: Heading) -> read Lane {
  @lanes[lane_number(pipe, heading)]
}

pub spec fn Knocks.total(self) -> Int { @lanes.sum(lane => lane.total()) }

pub fn Knocks.is_quiet(self) -> Bool { @lanes.all(lane => lane == Lane()) }

// The pulses in one pipe, each with the number of ticks until it arrives.
pub fn Knocks.in_pipe(self, pipe: Pipe) -> List<(Pulse, Int)> {
  var found = List<(Pulse, Int)>()
  for heading in Heading.all {
    for ticks in 1..=longest {
      strength = @lane(pipe, heading).due_in(ticks)
      if strength > 0 { found.push((Pulse { pipe, heading, strength }, ticks)) }
    }
  }

  found
}

// Starts a pulse down its pipe. It keeps the delay that the pipe has now, even if the pipe is
// lengthened or shortened on the way.
pub fn Knocks.launch(edit self, pulse: Pulse, pipework: Pipework) {
  // The pulse is due after exactly its pipe's length in ticks, and nothing else changes.
  claim every number in 0..lane_count {
    every ticks in 1..=longest {
      is_its_place =
        number == lane_number(pulse.pipe, pulse.heading) and ticks == pipework.length(pulse.pipe)
      added = if is_its_place and pulse.strength >= faintest { pulse.strength } else { 0 }
      @lanes[number].due_in(ticks) == old @lanes[number].due_in(ticks) + added
    }
  }

  claim @total() <= old @total() + pulse.strength

  if pulse.strength < faintest { return }
  @lanes[lane_number(pulse.pipe, pulse.heading)].send(pulse.strength, pipework.length(pulse.pipe))
}

// Lets one tick pass, and returns the pulses that reached a fitting.
pub fn Knocks.tick(edit self, pipework: Pipework, openings: Openings) -> List<Pulse> {
  // The knocking can't build up by itself, and it loses something at every fitting.
  claim @total() <= old @total() - result.size

  // Every pulse comes one tick nearer, and echoes only ever start a whole pipe's length away.
  claim every number in 0..lane_count {
    every ticks in 1..=longest {
      is_start(pipework, number, ticks)
        or @lanes[number].due_in(ticks) == old @lanes[number].due_in(ticks + 1)
    }
  }

  claim every pulse in result {
    pulse.strength <= old @lane(pulse.pipe, pulse.heading).due_in(1)
  }

  arrivals = @collect_arrivals(pipework)
  spec before = @total()
  for done, arrival in arrivals {
    invariant @total() <= before + arrivals[..done].sum(pulse => pulse.strength) - done

    @scatter(arrival, pipework, openings)
  }

  arrivals
}

fn Knocks.scatter(edit self, arrival: Pulse, pipework: Pipework, openings: Openings) {
  claim if arrival.strength > 0 { @total() < old @total() + arrival.strength }
  claim differ_only_at_starts(@lanes, old @lanes, pipework)

  leaving = echoes(arrival, openings)
  for done, echo in leaving {
    invariant @total() <= old @total() + leaving[..done].sum(pulse => pulse.strength)

    @launch(echo, pipework)
  }
}

// Moves every pulse on, and returns those that have arrived, less what their cushions took.
fn Knocks.collect_arrivals(edit self, pipework: Pipework) -> List<Pulse> {
  // Everything comes exactly one tick nearer, and nothing arrives before it's due.
  claim every number in 0..lane_count { is_a_tick_later(@lanes[number], old @lanes[number]) }
  claim every pulse in result {
    0 < pulse.strength <= old @lane(pulse.pipe, pulse.heading).due_in(1)
  }

  claim @total() + result.sum(pulse => pulse.strength) <= old @total()

  var arrivals = List<Pulse>()
  for number in 0..lane_count {
    (pipe, heading) = (Pipe.all[number / 2], Heading.all[number % 2])
    strength = @lanes[number].advance() * pipework.cushion(pipe).passes / 100
    if strength > 0 { arrivals.push(Pulse { pipe, heading, strength }) }
  }

  arrivals
}

spec fn is_a_tick_later(later: Lane, earlier: Lane) -> Bool {
  every ticks in 1..=longest { later.due_in(ticks) == earlier.due_in(ticks + 1) }
}

spec fn is_start(pipework: Pipework, number: Int, ticks: Int) -> Bool {
  pipework.lengths.get(number / 2) is some(length) and ticks == length
}

spec fn differ_only_at_starts(a: [Lane], b: [Lane], pipework: Pipework) -> Bool {
  a.size == b.size and every number in 0..a.size {
    every ticks in 1..=longest {
      is_start(pipework, number, ticks) or a[number].due_in(ticks) == b[number].due_in(ticks)
    }
  }
}
