// All the pressure pulses that are in the pipes.
import ./echo { Heading, Pulse, echo_along, echoes, end_of_way, start_of_way }
import ./lane { Lane, Strength }
import ./plumbing { Length, Openings, Pipe, Pipework, longest, pipe_count }

// A pulse that's weaker than this dies out. A good snap makes one of about 50,000.
const faintest = 900

const lane_count = 2 * pipe_count

pub type Knocks { lanes: List<Lane> = List.filled(lane_count, Lane()) }
  claim @lanes.size == lane_count

pub fn Knocks.new() -> Knocks { Knocks {} }

fn lane_number(pipe: Pipe, heading: Heading) -> Int { 2 * Int(pipe) + Int(heading) }

fn Knocks.lane(self, pipe: Pipe, heading: Heading) -> read Lane {
  @lanes[lane_number(pipe, heading)]
}

pub spec fn Knocks.total(self) -> Int { @lanes.sum(lane => lane.total()) }

// What will reach the end of one pipe, going one way, exactly this many ticks from now.
pub spec fn Knocks.due_in(self, pipe: Pipe, heading: Heading, ticks: Int) -> Int {
  @lanes[2 * Int(pipe) + Int(heading)].due_in(ticks)
}

// What the pipe's cushion leaves of the pulse that's due on the next tick.
pub spec fn Knocks.arriving(self, pipe: Pipe, heading: Heading, pipework: Pipework) -> Pulse {
  strength = @due_in(pipe, heading, 1) * pipework.cushions[Int(pipe)].passes / 100
  Pulse { pipe, heading, strength, source: @lanes[2 * Int(pipe) + Int(heading)].next_source() }
}

// The pulses that will reach a fitting on the next tick.
pub spec fn Knocks.arrivals(self, pipework: Pipework) -> [Pulse] {
  @arrivals_before(lane_count, pipework)
}

spec fn Knocks.arrivals_before(self, end: Int, pipework: Pipework) -> [Pulse] {
  require 0 <= end <= lane_count

  range_list(0, end)
    .map(number => @arriving(Pipe.all[number / 2], Heading.all[number % 2], pipework))
    .filter(pulse => pulse.strength > 0)
}

// No pulse that's due is left out, or comes twice.
pub proof fn each_arrives_once(knocks: Knocks, pipework: Pipework, pipe: Pipe, heading: Heading) {
  spec due = knocks.arriving(pipe, heading, pipework)
  claim knocks.arrivals(pipework).count(pulse => pulse == due)
    == if due.strength > 0 { 1 } else { 0 }

  arrives_once_before(lane_count, knocks, pipework, pipe, heading)
}

proof fn arrives_once_before(
  end: Int,
  knocks: Knocks,
  pipework: Pipework,
  pipe: Pipe,
  heading: Heading,
) {
  require 0 <= end <= lane_count

  spec due = knocks.arriving(pipe, heading, pipework)
  claim knocks.arrivals_before(end, pipework).count(pulse => pulse == due)
    == if due.strength > 0 and lane_number(pipe, heading) < end { 1 } else { 0 }

  if end > 0 {
    arrives_once_before(end - 1, knocks, pipework, pipe, heading)
  }
}

spec fn unless_faint(strength: Int) -> Int {
  if strength < faintest { 0 } else { strength }
}

// All the echoes that these arrivals send one way along one pipe.
pub spec fn echoes_along(
  pipe: Pipe,
  heading: Heading,
  arrivals: [Pulse],
  openings: Openings,
) -> Int {
  arrivals.sum(cause => unless_faint(echo_along(pipe, heading, cause, openings)))
}

// No more sets off along a pipe than has just arrived at the fitting where it starts.
pub proof fn echoes_need_a_cause(
  pipe: Pipe,
  heading: Heading,
  arrivals: [Pulse],
  openings: Openings,
) {
  claim 0
    <= echoes_along(pipe, heading, arrivals, openings)
    <= arrivals
      .filter(cause => end_of_way(cause.pipe, cause.heading) == start_of_way(pipe, heading))
      .sum(cause => cause.strength)
}

pub fn Knocks.is_quiet(self) -> Bool { @lanes.all(lane => lane == Lane()) }

// The pulses in one pipe, each with the number of ticks until it arrives.
pub fn Knocks.in_pipe(self, pipe: Pipe) -> List<(Pulse, Int)> {
  var found = List<(Pulse, Int)>()
  for heading in Heading.all {
    for ticks in 1..=longest {
      strength = @lane(pipe, heading).due_in(ticks)
      if strength > 0 { found.push((Pulse { pipe, heading, strength }, ticks)) }
    }
  }

  found
}

// Starts a pulse down its pipe. It keeps the delay that the pipe has now, even if the pipe is
// lengthened or shortened on the way.
pub fn Knocks.launch(edit self, pulse: Pulse, pipework: Pipework) {
  // The pulse is due after exactly its pipe's length in ticks, and nothing else changes.
  claim every number in 0..lane_count {
    every ticks in 1..=longest {
      is_its_place =
        number == lane_number(pulse.pipe, pulse.heading) and ticks == pipework.length(pulse.pipe)
      added = if is_its_place and pulse.strength >= faintest { pulse.strength } else { 0 }
      @lanes[number].due_in(ticks) == old @lanes[number].due_in(ticks) + added
    }
  }

  // This follows from the claim above, but without it the proof of `scatter` takes a long search.
  claim @total() <= old @total() + pulse.strength

  if pulse.strength < faintest { return }
  length = pipework.length(pulse.pipe)
  @lanes[lane_number(pulse.pipe, pulse.heading)].send(pulse.strength, pulse.source, length)
}

// Lets one tick pass, and returns the pulses that reached a fitting.
pub fn Knocks.tick(edit self, pipework: Pipework, openings: Openings) -> List<Pulse> {
  // The knocking can't build up by itself, and it loses something at every fitting.
  claim @total() <= old @total() - result.size

  // Every pulse comes one tick nearer, and echoes only ever start a whole pipe's length away.
  claim every number in 0..lane_count {
    every ticks in 1..=longest {
      is_start(pipework, number, ticks)
        or @lanes[number].due_in(ticks) == old @lanes[number].due_in(ticks + 1)
    }
  }

  // Whatever is due arrives, less what its cushion takes.
  claim result == old @arrivals(pipework)

  // What sets off along each pipe is exactly the echoes of those arrivals.
  claim every pipe: Pipe {
    every heading: Heading {
      length = pipework.lengths[Int(pipe)]
      @due_in(pipe, heading, length)
        == old @due_in(pipe, heading, length + 1) + echoes_along(pipe, heading, result, openings)
    }
  }

  arrivals = @collect_arrivals(pipework)
  spec before = self
  for done, arrival in arrivals {
    invariant @total() <= before.total() + arrivals[..done].sum(pulse => pulse.strength) - done
    invariant every pipe: Pipe {
      every heading: Heading {
        @setting_off(pipe, heading, pipework)
          == before.setting_off(pipe, heading, pipework)
            + echoes_along(pipe, heading, arrivals[..done], openings)
      }
    }

    @scatter(arrival, pipework, openings)
  }

  arrivals
}

fn Knocks.scatter(edit self, arrival: Pulse, pipework: Pipework, openings: Openings) {
  claim if arrival.strength > 0 { @total() < old @total() + arrival.strength }
  claim differ_only_at_starts(@lanes, old @lanes, pipework)
  claim every pipe: Pipe {
    every heading: Heading {
      @setting_off(pipe, heading, pipework)
        == old @setting_off(pipe, heading, pipework)
          + unless_faint(echo_along(pipe, heading, arrival, openings))
    }
  }

  leaving = echoes(arrival, openings)
  for done, echo in leaving {
    invariant @total() <= old @total() + leaving[..done].sum(pulse => pulse.strength)
    invariant every pipe: Pipe {
      every heading: Heading {
        @setting_off(pipe, heading, pipework)
          == old @setting_off(pipe, heading, pipework)
            + leaving[..done].count(it => it.pipe == pipe and it.heading == heading) * unless_faint(
              echo_along(pipe, heading, arrival, openings)
            )
      }
    }

    @launch(echo, pipework)
  }
}

// Moves every pulse on, and returns those that have arrived, less what their cushions took.
fn Knocks.collect_arrivals(edit self, pipework: Pipework) -> List<Pulse> {
  // Everything comes exactly one tick nearer, and nothing arrives before it's due.
  claim every number in 0..lane_count { is_a_tick_later(@lanes[number], old @lanes[number]) }
  claim @total() + result.sum(pulse => pulse.strength) <= old @total()
  claim result == old @arrivals(pipework)

  var arrivals = List<Pulse>()
  for number in 0..lane_count {
    invariant arrivals == old @arrivals_before(number, pipework)

    (pipe, heading) = (Pipe.all[number / 2], Heading.all[number % 2])
    source = @lanes[number].next_source()
    strength = @lanes[number].advance() * pipework.cushion(pipe).passes / 100
    if strength > 0 { arrivals.push(Pulse { pipe, heading, strength, source }) }
  }

  arrivals
}

// What has the whole pipe still to cross.
spec fn Knocks.setting_off(self, pipe: Pipe, heading: Heading, pipework: Pipework) -> Int {
  @due_in(pipe, heading, pipework.lengths[Int(pipe)])
}

spec fn is_a_tick_later(later: Lane, earlier: Lane) -> Bool {
  every ticks in 1..=longest { later.due_in(ticks) == earlier.due_in(ticks + 1) }
}

spec fn is_start(pipework: Pipework, number: Int, ticks: Int) -> Bool {
  pipework.lengths.get(number / 2) is some(length) and ticks == length
}

spec fn differ_only_at_starts(a: [Lane], b: [Lane], pipework: Pipework) -> Bool {
  a.size == b.size and every number in 0..a.size {
    every ticks in 1..=longest {
      is_start(pipework, number, ticks) or a[number].due_in(ticks) == b[number].due_in(ticks)
    }
  }
}
