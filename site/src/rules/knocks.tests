import ./plumbing { Cushion }

// The ticks on which something reaches the end of `pipe`, after a pulse sets off outward along it.
fn arrivals_at_end(pipe: Pipe, pipework: Pipework, ticks: Int) -> List<(Int, Int)> {
  var knocks = Knocks(), found = List<(Int, Int)>()
  knocks.launch(Pulse { pipe, heading: :outward, strength: 100_000 }, pipework)
  for tick in 1..=ticks {
    for pulse in knocks.tick(pipework, [0; 6]) {
      if pulse.pipe == pipe and pulse.heading == :outward { found.push((tick, pulse.strength)) }
    }
  }

  found
}

test "every pipe delays a knock by its own length" (pipework: Pipework, pipe: Pipe) {
  expect arrivals_at_end(pipe, pipework, longest).first()?.0 == pipework.length(pipe)
}

test "a dead end returns a knock as a rhythm" {
  // The pipe is 3 ticks long. Each trip keeps 99% twice, 97% at the cap and 52% at the boiler.
  expect arrivals_at_end(:radiator, Pipework {}, 9) == [(3, 99_000), (9, 48_940)]
}

test "a cushion weakens a knock without delaying it" {
  var pipework = Pipework {}
  pipework.cushions[Int(Pipe.radiator)] = :sock
  expect arrivals_at_end(:radiator, pipework, 3) == [(3, 60_000)]
  pipework.cushions[Int(Pipe.radiator)] = :towel
  expect arrivals_at_end(:radiator, pipework, 3) == [(3, 15_000)]
}

test "a knock that's on its way isn't lost when its pipe is shortened" {
  var knocks = Knocks()
  knocks.launch(Pulse { pipe: :bidet, heading: :outward, strength: 1000 }, Pipework {})
  counts = List.filled_by(4, _ => knocks.tick(Pipework { lengths: [1; 20] }, [0; 6]).size)
  expect counts == [0, 0, 0, 1]
}

test "the pipes always fall silent" (pipework: Pipework, openings: Openings, pipe: Pipe) {
  var knocks = Knocks()
  knocks.launch(Pulse { pipe, heading: :streetward, strength: 200_000 }, pipework)
  for _ in 0..700 {
    _ = knocks.tick(pipework, openings)
    if knocks.is_quiet() { break }
  }

  expect knocks.is_quiet()
}

test "pulses that meet at a tee echo together, along its three pipes and no others" {
  var knocks = Knocks()
  for pipe in [Pipe.bucket, :bidet_arm] {
    knocks.launch(Pulse { pipe, heading: :streetward, strength: 10_000 }, Pipework {})
  }

  _ = knocks.tick(Pipework {}, [0; 6])
  var pipework = Pipework {}
  pipework.lengths[Int(Pipe.bucket_drop)] = 7
  _ = knocks.tick(pipework, [0; 6])

  // Each arrives as 9,900, of which 5,148 goes back and 2,277 goes down each other pipe.
  expect Pipe.all.flat_map(pipe => knocks.in_pipe(pipe)) == [
    (Pulse { pipe: :bucket_drop, heading: :streetward, strength: 4554 }, 7),
    (Pulse { pipe: :bucket, heading: :outward, strength: 7425 }, 2),
    (Pulse { pipe: :bidet_arm, heading: :outward, strength: 7425 }, 2),
  ]
}

test "a pulse of 900 sets off, and a fainter one dies out" {
  for strength in [899, 900] {
    var knocks = Knocks()
    knocks.launch(Pulse { pipe: :bidet, heading: :outward, strength }, Pipework {})
    expect knocks.is_quiet() == (strength == 899)
  }
}
