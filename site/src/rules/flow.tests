import ./plumbing { Opening }

test "no water moves while every tap is shut" {
  flows = Flows(Pipework {}, [0; 6])
  expect Pipe.all.all(pipe => flows.through(pipe) == 0)
}

test "one tap's flow, worked out by hand" {
  // The main, the cold drop, the cistern's arm and its pipe resist by 84 + 532 + 42 + 42
  // millionths, and the tap by 1/900. That lets through 1 / 0.001811.
  flows = Flows(Pipework {}, [0, 0, 0, 0, 0, 50])
  expect flows.out_of(:cistern) == 552 and flows.through(:rising_main) == 552
  expect flows.through(:ceiling) == 0
}

test "opening a tap further never gives another tap more" (
  pipework: Pipework,
  openings: Openings,
  tap: Tap,
  turned: Opening,
) {
  var wider = openings
  wider[Int(tap)] = max(turned, openings[Int(tap)])
  (before, after) = (Flows(pipework, openings), Flows(pipework, wider))
  expect after.out_of(tap) >= before.out_of(tap)
  expect Tap.all.all(other => other == tap or after.out_of(other) <= before.out_of(other))
}

test "every tap steals from every other" {
  for victim in Tap.all {
    for thief in Tap.all.filter(tap => tap != victim) {
      var openings: Openings = [0; 6]
      openings[Int(victim)] = 40
      alone = Flows(Pipework {}, openings).out_of(victim)
      openings[Int(thief)] = 40
      expect Flows(Pipework {}, openings).out_of(victim) < alone
    }
  }
}

// This checks the answer by another law than the one that found it.
test "the pressure lost on the way to a tap leaves just enough to drive its flow" (
  pipework: Pipework,
  openings: Openings,
  tap: Tap,
) {
  flows = Flows(pipework, openings)
  var pressure = 1.0, next: Pipe? = tap.pipe
  while next is some(pipe) {
    pressure -= F64(flows.through(pipe) * pipe.scale * (12 + pipework.length(pipe))) / 1e6
    next = pipe.feeder()
  }

  // Each tap's flow is rounded down, which leaves up to 0.4% of the pressure unaccounted for.
  wide_open = F64(tap.bore * openings[Int(tap)])
  expect F64(flows.out_of(tap)).is_near(pressure * wide_open, 1.0 + wide_open * 0.004)
}
