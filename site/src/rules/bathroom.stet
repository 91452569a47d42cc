// The whole instrument: the taps, the pipes, the knocks in them and the bather.
import ./bather { Bather, Temperature, Yelp, mixed }
import ./echo { Heading, Pulse, end_of_way }
import ./flow { Flows }
import ./ghost { Move }
import ./knocks { Knocks, echoes_along }
import ./lane { Strength }
import ./plumbing {
  Cushion, Flow, Length, Opening, Openings, Pipe, Pipework, Tap, longest, tap_count,
}
import ./song { middle_note, opening_for_note }
import ./source { Snap, Source }

// Shutting a tap on less than a liter a minute is easing it shut, and doesn't knock.
const least_snapped_flow = 100

const strength_per_flow = 100

// What was struck. A pulse crosses an ordinary tee or an open tap without a sound.
pub type Struck = snapped_tap | shut_tap | bend | dead_end | boiler

// `fitting` is the pipe that ends where the bang is. The length and the cushion, which give it its
// tone, are those of the pipe that the pulse came by. A snap's own bang has no source.
pub data Bang {
  struck: Struck,
  fitting: Pipe,
  strength: Strength,
  length: Length,
  cushion: Cushion,
  source: Source? = none,
}

// What's heard on one tick.
pub data Beat { bangs: List<Bang> = [], yelp: Yelp? = none }

pub type Bathroom {
  pub pipework: Pipework,
  pub readonly openings: Openings,
  pub readonly knocks: Knocks,
  bather: Bather,
  ticks: Int = 0,
  // A quick drag shuts a tap in several small turns, so a snap is judged by the last tick's flow.
  flow_at_tick: [Flow; tap_count] = [0; tap_count],
  // The flow that each tap has been snapped shut on, since the last tick.
  snapped: [Flow; tap_count] = [0; tap_count],
}
  // Neither is ever more than the tap can pass, and a snap is never too faint to set off.
  claim every tap: Tap {
    max(@flow_at_tick[Int(tap)], @snapped[Int(tap)]) <= 100 * tap.bore
  }
  claim every flow in @snapped { flow == 0 or flow >= least_snapped_flow }
  // A shut tap has no flow left over, to be snapped on later.
  claim every tap: Tap { @openings[Int(tap)] > 0 or @flow_at_tick[Int(tap)] == 0 }

pub fn Bathroom.new(pipework: Pipework, openings: Openings) -> Bathroom {
  claim result.pipework == pipework and result.openings == openings
  claim result.knocks.total() == 0 and result.snapped.sum() == 0

  bather = Bather(shower_water(Flows(pipework, openings)))
  Bathroom { pipework, openings, knocks: Knocks(), bather }
}

pub fn Bathroom.flows(self) -> Flows { Flows(@pipework, @openings) }

// Whether a tap's snap is waiting for the next tick.
pub fn Bathroom.is_snapped(self, tap: Tap) -> Bool { @snapped[Int(tap)] > 0 }

pub fn shower_water(flows: Flows) -> Temperature? {
  mixed(flows.out_of(:hot_shower), flows.out_of(:cold_shower))
}

pub fn Bathroom.turn(edit self, tap: Tap, opening: Opening) {
  claim every other: Tap {
    @openings[Int(other)] == if other == tap { opening } else { old @openings[Int(other)] }
  }

  // A snap is shutting a tap that's passing a liter a minute or more, or that was on the last tick.
  claim every other: Tap {
    stopped = max(old @flows().out_of(tap), old @flow_at_tick[Int(tap)])
    is_snap = other == tap and opening == 0 and old @openings[Int(tap)] > 0 and stopped >= 100
    @snapped[Int(other)] == max(old @snapped[Int(other)], if is_snap { stopped } else { 0 })
  }

  // The last tick's flow counts until the tap has been shut.
  claim every other: Tap {
    is_forgotten = other == tap and opening == 0
    @flow_at_tick[Int(other)] == if is_forgotten { 0 } else { old @flow_at_tick[Int(other)] }
  }

  claim @knocks == old @knocks and @pipework == old @pipework

  at = Int(tap)
  if opening == 0 and @openings[at] > 0 {
    stopped = max(@flow_at_tick[at], @flows().out_of(tap))
    if stopped >= least_snapped_flow { @snapped[at] = max(@snapped[at], stopped) }
    @flow_at_tick[at] = 0
  }

  @openings[at] = opening
}

// Turns a tap without any knock, as a careful hand would.
pub fn Bathroom.ease(edit self, tap: Tap, opening: Opening) {
  claim every other: Tap {
    @openings[Int(other)] == if other == tap { opening } else { old @openings[Int(other)] }
  }

  claim @flow_at_tick[Int(tap)] == 0
  claim @snapped == old @snapped and @knocks == old @knocks and @pipework == old @pipework

  @openings[Int(tap)] = opening
  @flow_at_tick[Int(tap)] = 0
}

// Makes the ghost's moves for one step. The knocks come first, while their taps are still as the
// last tick left them.
pub fn Bathroom.make_all(edit self, moves: [Move]) {
  // Each tap ends where its last move puts it, and only a turn or a knock can snap it.
  claim every tap: Tap {
    @openings[Int(tap)]
      == (moves.last_where(move => move.tap == tap)?.opening else old @openings[Int(tap)])
  }

  claim if moves.all(move => move.manner is :preset | :ease) { @snapped == old @snapped }
  claim @pipework == old @pipework and @knocks == old @knocks

  for tap in Tap.all {
    if moves.any(move => move.tap == tap and move.manner == :knock) { @knock(tap) }
  }

  for move in moves { @make(move) }
}

fn Bathroom.make(edit self, move: Move) {
  claim @openings[Int(move.tap)] == move.opening
  claim if move.manner != :turn { @snapped == old @snapped }

  if move.manner == :turn { return @turn(move.tap, move.opening) }
  @ease(move.tap, move.opening)

  // The ghost has put the tap back as its recording found it, which changes every tap's flow.
  if move.is_preset() { @settle() }
}

// Snaps a tap, and has it back where it was before any other feels it. One that's passing too
// little is flung open first.
fn Bathroom.knock(edit self, tap: Tap) {
  claim identical(self, Bathroom { ..old self, snapped: @snapped })
  claim every other: Tap {
    other == tap or @snapped[Int(other)] == old @snapped[Int(other)]
  }

  var room = copy self
  if max(@flow_at_tick[Int(tap)], @flows().out_of(tap)) < least_snapped_flow {
    room.turn(tap, opening_for_note(@pipework, @openings, tap, middle_note))
  }

  room.turn(tap, 0)
  @snapped = room.snapped
}

// Takes the water to have been running as it is since the last tick. A recording and each of its
// laps begin with this, so that a snap in them isn't judged by a flow from before they began.
pub fn Bathroom.settle(edit self) {
  claim every tap: Tap { @flow_at_tick[Int(tap)] == @flows().out_of(tap) }
  claim identical(self, Bathroom { ..old self, flow_at_tick: @flow_at_tick })

  flows = @flows()
  for tap in Tap.all { @flow_at_tick[Int(tap)] = flows.out_of(tap) }
}

// A snap's pulse sets off on the tick that follows it, which keeps every bang on the beat.
pub fn Bathroom.tick(edit self) -> Beat {
  spec arrivals = (old @knocks).arrivals(old @pipework)

  // Every knock comes one tick nearer. Those that set off are the echoes of what has arrived, and
  // the snaps, and each has the player's length of its pipe to go.
  claim every pipe: Pipe {
    every heading: Heading {
      every ticks in 1..=longest {
        setting_off =
          echoes_along(pipe, heading, arrivals, @openings) + snap_along(pipe, heading, old @snapped)
        @knocks.due_in(pipe, heading, ticks)
          == old @knocks.due_in(pipe, heading, ticks + 1)
            + if ticks == @pipework.lengths[Int(pipe)] { setting_off } else { 0 }
      }
    }
  }

  // What's heard is each arrival that strikes something, and then each snap.
  claim result.bangs
    == arrivals.filter_map(pulse => heard(pulse, @pipework, @openings))
      + snaps_heard(Tap.all, old @snapped, @pipework)

  // The harm that SPEC.md rules out, whatever the claims above work out: nothing is heard that's
  // stronger than its cause, and only a snap adds to the knocking.
  claim every bang in result.bangs { has_cause(bang, old @knocks, old @snapped) }
  claim @knocks.total() <= old @knocks.total() - arrivals.size + 100 * (old @snapped).sum()

  // A snap is heard just once, and the clock moves neither a tap nor a pipe.
  claim every tap: Tap {
    @snapped[Int(tap)] == 0 and @flow_at_tick[Int(tap)] == @flows().out_of(tap)
  }

  claim @openings == old @openings and @pipework == old @pipework

  var bangs = @knocks.tick(@pipework, @openings).filter_map(pulse => @bang_of(pulse))

  // Each of these has its own pulse as its cause.
  prove every bang in bangs { has_cause(bang, old @knocks, old @snapped) }
  bangs.append(@launch_snaps())
  @ticks += 1
  flows = @flows()
  for tap in Tap.all { @flow_at_tick[Int(tap)] = flows.out_of(tap) }
  Beat { bangs, yelp: @bather.feel(shower_water(flows)) }
}

// Making bare pipes loose changes no flow, and no knock's tick or strength.
pub proof fn loose_pipes_knock_as_bare_ones(room: Bathroom, loosened: Pipework) {
  require loosened.lengths == room.pipework.lengths
  require every pipe: Pipe {
    (was, now) = (room.pipework.cushion(pipe), loosened.cushion(pipe))
    now == was or (was == :bare and now == :loose)
  }

  claim Flows(loosened, room.openings) == room.flows()
  claim room.knocks.arrivals(loosened) == room.knocks.arrivals(room.pipework)
  claim if knocks_after_tick(room, room.pipework) is some(tight)
      and knocks_after_tick(room, loosened) is some(loose) {
    every pipe: Pipe {
      every heading: Heading {
        every ticks in 1..=longest {
          loose.due_in(pipe, heading, ticks) == tight.due_in(pipe, heading, ticks)
        }
      }
    }
  }
}

// It's optional so that a claim can be about just the ticks that return.
fn knocks_after_tick(room: Bathroom, pipework: Pipework) -> Knocks? {
  var next = Bathroom { ..room, pipework }
  _ = next.tick()
  next.knocks
}

// Starts a pulse from each tap that's been snapped, and returns their bangs.
fn Bathroom.launch_snaps(edit self) -> List<Bang> {
  claim have_set_off(tap_count, old @snapped, old @knocks, @knocks, @pipework)
  claim result == snaps_heard(Tap.all, old @snapped, @pipework)
  claim every flow in @snapped { flow == 0 }
  claim @openings == old @openings and @pipework == old @pipework and @bather == old @bather

  // This follows from the first claim, but the proof of the total in `tick` needs it.
  claim @knocks.total() <= old @knocks.total() + 100 * (old @snapped).sum()

  var bangs = List<Bang>()
  for done, tap in Tap.all {
    invariant have_set_off(done, old @snapped, old @knocks, @knocks, @pipework)
    invariant bangs == snaps_heard(Tap.all[..done], old @snapped, @pipework)
    invariant @knocks.total() <= old @knocks.total() + 100 * (old @snapped)[..done].sum()
    invariant every at in 0..tap_count {
      @snapped[at] == if at < done { 0 } else { old @snapped[at] }
    }

    strength = strength_per_flow * replace(edit @snapped[Int(tap)], 0)
    if strength == 0 { continue }
    pulse = Pulse { pipe: tap.pipe, heading: :streetward, strength }
    bang = @bang(:snapped_tap, tap.pipe, pulse)
    snap = Snap {
      tick: @ticks,
      pipe: tap.pipe,
      strength,
      length: bang.length,
      cushion: bang.cushion,
    }

    @knocks.launch(Pulse { ..pulse, source: Source { snap } }, @pipework)
    bangs.push(bang)
  }

  bangs
}

fn Bathroom.bang_of(self, pulse: Pulse) -> Bang? {
  claim result == heard(pulse, @pipework, @openings)

  fitting = try pulse.destination()
  struck: Struck = match fitting.end {
    :bend(_) => :bend
    :dead_end => :dead_end
    :tap(tap) if @openings[Int(tap)] == 0 => :shut_tap
    :tee(_, _) if fitting == :boiler_feed => :boiler
    :tap(_) | :tee(_, _) => return none
  }

  @bang(struck, fitting, pulse)
}

fn Bathroom.bang(self, struck: Struck, fitting: Pipe, pulse: Pulse) -> Bang {
  (length, cushion) = (@pipework.length(pulse.pipe), @pipework.cushion(pulse.pipe))
  Bang { struck, fitting, strength: pulse.strength, length, cushion, source: pulse.source }
}

// The pulse that a snap sends one way along a pipe, which is from its tap toward the street.
spec fn snap_along(pipe: Pipe, heading: Heading, snapped: [Flow; tap_count]) -> Int {
  if heading == :streetward and pipe.end is :tap(tap) { 100 * snapped[Int(tap)] } else { 0 }
}

// Elbows, dead ends, shut taps and the boiler bang. Other tees, open taps and the street don't.
spec fn struck_at(fitting: Pipe, openings: Openings) -> Struck? {
  if fitting == :boiler_feed { return :boiler }
  if fitting.end == :dead_end { return :dead_end }
  if fitting.end is :bend(_) { return :bend }
  if fitting.end is :tap(tap) and openings[Int(tap)] == 0 { :shut_tap } else { none }
}

spec fn heard(pulse: Pulse, pipework: Pipework, openings: Openings) -> Bang? {
  fitting = end_of_way(pulse.pipe, pulse.heading) else return none
  struck = struck_at(fitting, openings) else return none
  (length, cushion) = (pipework.lengths[Int(pulse.pipe)], pipework.cushions[Int(pulse.pipe)])
  Bang { struck, fitting, strength: pulse.strength, length, cushion, source: pulse.source }
}

spec fn snaps_heard(taps: [Tap], snapped: [Flow; tap_count], pipework: Pipework) -> [Bang] {
  taps.filter(tap => snapped[Int(tap)] > 0).map(tap => Bang {
    struck: :snapped_tap,
    fitting: tap.pipe,
    strength: 100 * snapped[Int(tap)],
    length: pipework.lengths[Int(tap.pipe)],
    cushion: pipework.cushions[Int(tap.pipe)],
  })
}

// Whether a snap or a pulse that's at least as strong as the bang was due at its fitting.
spec fn has_cause(bang: Bang, knocks: Knocks, snapped: [Flow; tap_count]) -> Bool {
  if bang.struck == :snapped_tap {
    return 0 < bang.strength <= snap_along(bang.fitting, :streetward, snapped)
  }

  any pipe: Pipe {
    any heading: Heading {
      end_of_way(pipe, heading) == bang.fitting
        and 0 < bang.strength <= knocks.due_in(pipe, heading, 1)
    }
  }
}

// Whether the snaps of the first `count` taps are all that's been added to the pipes.
spec fn have_set_off(
  count: Int,
  snapped: [Flow; tap_count],
  before: Knocks,
  after: Knocks,
  pipework: Pipework,
) -> Bool {
  every pipe: Pipe {
    every heading: Heading {
      every ticks in 1..=longest {
        is_added =
          ticks == pipework.lengths[Int(pipe)] and pipe.end is :tap(tap) and Int(tap) < count
        after.due_in(pipe, heading, ticks)
          == before.due_in(pipe, heading, ticks)
            + if is_added { snap_along(pipe, heading, snapped) } else { 0 }
      }
    }
  }
}
