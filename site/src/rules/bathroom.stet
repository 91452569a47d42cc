// The whole instrument: the taps, the pipes, the knocks in them and the bather.
import ./bather { Bather, Temperature, Yelp, mixed }
import ./echo { Pulse }
import ./flow { Flows }
import ./ghost { Move }
import ./knocks { Knocks }
import ./lane { Strength }
import ./plumbing { Cushion, Flow, Length, Opening, Openings, Pipe, Pipework, Tap, tap_count }

// Stopping less than a liter a minute within one tick is easing the tap shut, and doesn't knock.
const least_snapped_flow = 100

const strength_per_flow = 100

// The shower starts as a dribble, which is too little to sing.
pub const resting_openings: Openings = [0, 0, 18, 18, 0, 0]

// What was struck. A pulse crosses an ordinary tee or an open tap without a sound.
pub type Struck = snapped_tap | shut_tap | bend | dead_end | boiler

// `fitting` is the pipe that ends where the bang is. The length and the cushion, which give it its
// tone, are those of the pipe that the pulse came by.
pub data Bang {
  struck: Struck,
  fitting: Pipe,
  strength: Strength,
  length: Length,
  cushion: Cushion,
}

// What's heard on one tick.
pub data Beat { bangs: List<Bang> = [], yelp: Yelp? = none }

pub type Bathroom {
  pub pipework: Pipework,
  pub readonly openings: Openings,
  pub readonly knocks: Knocks,
  bather: Bather,
  // A quick drag shuts a tap in several small turns, so a snap is judged by the last tick's flow.
  flow_at_tick: [Flow; tap_count] = [0; tap_count],
  // The flow that each tap has been snapped shut on, since the last tick.
  snapped: [Flow; tap_count] = [0; tap_count],
}

pub fn Bathroom.new(pipework: Pipework, openings: Openings) -> Bathroom {
  bather = Bather(shower_water(Flows(pipework, openings)))
  Bathroom { pipework, openings, knocks: Knocks(), bather }
}

pub fn Bathroom.flows(self) -> Flows { Flows(@pipework, @openings) }

pub fn shower_water(flows: Flows) -> Temperature? {
  mixed(flows.out_of(:hot_shower), flows.out_of(:cold_shower))
}

pub fn Bathroom.turn(edit self, tap: Tap, opening: Opening) {
  claim every other: Tap {
    @openings[Int(other)] == if other == tap { opening } else { old @openings[Int(other)] }
  }

  // Only shutting a tap that was open can cause a knock.
  claim if opening > 0 or old @openings[Int(tap)] == 0 { @snapped == old @snapped }

  at = Int(tap)
  if opening == 0 and @openings[at] > 0 {
    stopped = max(@flow_at_tick[at], @flows().out_of(tap))
    if stopped >= least_snapped_flow { @snapped[at] = max(@snapped[at], stopped) }
    @flow_at_tick[at] = 0
  }

  @openings[at] = opening
}

// Turns a tap without any knock, as a careful hand would.
pub fn Bathroom.ease(edit self, tap: Tap, opening: Opening) {
  @openings[Int(tap)] = opening
  @flow_at_tick[Int(tap)] = 0
}

pub fn Bathroom.make(edit self, move: Move) {
  if move.is_gentle { @ease(move.tap, move.opening) } else { @turn(move.tap, move.opening) }
}

// A snap's pulse sets off on the tick that follows it, which keeps every bang on the beat.
pub fn Bathroom.tick(edit self) -> Beat {
  var bangs = @knocks.tick(@pipework, @openings).filter_map(pulse => @bang_of(pulse))
  flows = @flows()
  for tap in Tap.all {
    strength = strength_per_flow * replace(edit @snapped[Int(tap)], 0)
    @flow_at_tick[Int(tap)] = flows.out_of(tap)
    if strength == 0 { continue }
    pulse = Pulse { pipe: tap.pipe, heading: :streetward, strength }
    @knocks.launch(pulse, @pipework)
    bangs.push(@bang(:snapped_tap, tap.pipe, pulse))
  }

  Beat { bangs, yelp: @bather.feel(shower_water(flows)) }
}

fn Bathroom.bang_of(self, pulse: Pulse) -> Bang? {
  fitting = try pulse.destination()
  struck: Struck = match fitting.end {
    :bend(_) => :bend
    :dead_end => :dead_end
    :tap(tap) if @openings[Int(tap)] == 0 => :shut_tap
    :tee(_, _) if fitting == :boiler_feed => :boiler
    :tap(_) | :tee(_, _) => return none
  }

  @bang(struck, fitting, pulse)
}

fn Bathroom.bang(self, struck: Struck, fitting: Pipe, pulse: Pulse) -> Bang {
  (length, cushion) = (@pipework.length(pulse.pipe), @pipework.cushion(pulse.pipe))
  Bang { struck, fitting, strength: pulse.strength, length, cushion }
}
