// The steady flow of water. Pipes and taps resist it as resistors do a current.
import ./plumbing { Flow, Openings, Pipe, Pipework, Tap, pipe_count, tap_count }

pub type Flows { by_pipe: [Flow; pipe_count] }
  // At every junction, flow in equals flow out.
  claim every pipe: Pipe { is_balanced(@by_pipe, pipe) }

spec fn is_balanced(flows: [Flow; pipe_count], pipe: Pipe) -> Bool {
  match pipe.end {
    :tee(left, right) => flows[Int(pipe)] == flows[Int(left)] + flows[Int(right)]
    :bend(next) => flows[Int(pipe)] == flows[Int(next)]
    :dead_end => flows[Int(pipe)] == 0
    :tap(_) => true
  }
}

pub fn Flows.through(self, pipe: Pipe) -> Flow { @by_pipe[Int(pipe)] }
pub fn Flows.out_of(self, tap: Tap) -> Flow { @through(tap.pipe) }

// These are in the order of `Tap.all`.
pub fn Flows.at_taps(self) -> List<Flow> {
  claim result.size == tap_count
  claim every tap: Tap { result[Int(tap)] == @through(tap.pipe) }

  Tap.all.map(tap => @out_of(tap))
}

// Only the taps' flows are rounded. Each pipe then carries the sum of what it feeds, so rounding
// can't make a leak.
pub fn Flows.new(pipework: Pipework, openings: Openings) -> Flows {
  claim every tap: Tap {
    if openings[Int(tap)] == 0 { result.out_of(tap) == 0 }
  }

  // No tap passes more than it would at the street's own pressure.
  claim every tap: Tap { result.out_of(tap) <= tap.bore * openings[Int(tap)] }

  pressures = end_pressures(pipework, openings)
  var by_pipe: [Flow; pipe_count] = [0; pipe_count]
  for pipe in reverse Pipe.all {
    by_pipe[Int(pipe)] = match pipe.end {
      :tee(left, right) => by_pipe[Int(left)] + by_pipe[Int(right)]
      :bend(next) => by_pipe[Int(next)]
      :tap(tap) => (pressures[Int(pipe)] * F64(tap.bore * openings[Int(tap)])).to_int_clamped(
        0,
        tap.bore * openings[Int(tap)],
      )
      :dead_end => 0
    }
  }

  Flows { by_pipe }
}

// The flows that the page reads balance too, at every fitting but a tap.
pub proof fn what_goes_in_comes_out(flows: Flows, pipe: Pipe) {
  claim pipe.end is :tap(_)
    or flows.through(pipe)
      == Pipe.all.sum(next => if next.feeder() == pipe { flows.through(next) } else { 0 })
}

// All that comes in from the street leaves by a tap.
pub proof fn nothing_leaks(flows: Flows) {
  claim flows.through(:rising_main) == Tap.all.sum(tap => flows.out_of(tap))
}

// The share of the street's pressure that's lost in a pipe, for each unit of flow.
fn resistance(pipework: Pipework, pipe: Pipe) -> F64 {
  F64(pipe.scale * (12 + pipework.length(pipe))) / 1_000_000.0
}

// The pressure at the far end of each pipe, where the street's is 1.
fn end_pressures(pipework: Pipework, openings: Openings) -> [F64; pipe_count] {
  // Going from the taps toward the street, `intake` is the flow that a pipe takes for each unit of
  // pressure at its start, and `kept` is the share of that pressure that reaches its end.
  var intake = [0.0; pipe_count], kept = [0.0; pipe_count]
  for pipe in reverse Pipe.all {
    demand = match pipe.end {
      :tee(left, right) => intake[Int(left)] + intake[Int(right)]
      :bend(next) => intake[Int(next)]
      :tap(tap) => F64(tap.bore * openings[Int(tap)])
      :dead_end => 0.0
    }

    kept[Int(pipe)] = 1.0 / (1.0 + demand * resistance(pipework, pipe))
    intake[Int(pipe)] = demand * kept[Int(pipe)]
  }

  var pressures = [0.0; pipe_count]
  for pipe in Pipe.all {
    at_start = if pipe.feeder() is some(feeder) { pressures[Int(feeder)] } else { 1.0 }
    pressures[Int(pipe)] = at_start * kept[Int(pipe)]
  }

  pressures
}
