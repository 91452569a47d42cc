// The ghost, who records what the player does to the taps in one lap, and repeats it for ever.
import ./plumbing { Opening, Tap, resting_openings }

pub const ticks_per_beat = 4

// A bar is four beats, and a lap is four bars. Both are counted in ticks.
pub const bar = 4 * ticks_per_beat
pub const lap = 4 * bar

// A tick's place in the lap. The page counts these from 1.
pub type Step = Int where 0 <= it < lap

// A tempo is in beats a minute.
pub type Tempo = Int where 60 <= it <= 180

pub const usual_tempo = 120

// How a move is made. Links and saved tunes rely on this order.
pub type Manner =
  // As the player turned the tap, so it knocks if it shuts off enough water.
  | turn
  // Before the turns, and without a knock. Their snaps are judged by the flows that it leaves.
  | preset
  // In its place among the turns, and without a knock.
  | ease
  // As `ease`, but the tap is snapped before any move on that step, however little it passes.
  | knock

// A move is made just before the tick that has its step.
pub data Move { step: Step, tap: Tap, opening: Opening, manner: Manner = :turn }

pub fn Move.is_preset(self) -> Bool { @manner == :preset }

// Where a step's moves leave a tap, if they move it.
pub fn opening_set(moves: [Move], tap: Tap, step: Step) -> Opening? {
  due = moves.filter(move => move.tap == tap and move.step == step)
  (due.last_where(move => not move.is_preset()) else try due.last()).opening
}

// A tap's opening on each tick as the lap repeats, if it has a part.
pub fn openings_in_lap(moves: [Move], tap: Tap) -> [Opening; lap]? {
  part = moves.filter(move => move.tap == tap)
  var opening = try opening_set(part, tap, try part.map(move => move.step).max())
  var openings: [Opening; lap] = [0; lap]
  for step in 0..lap {
    opening = opening_set(part, tap, step) else opening
    openings[step] = opening
  }

  openings
}

// A recording begins at the player's first move, and lasts for one lap. `taps` are those that the
// player has touched in it.
pub data Recording { start: Step, taps: List<Tap> = [] }

// It's `waiting` from when Record is pressed until the player's first move.
pub type Mode = resting | playing | waiting | recording(Recording)

// `step` is that of the next tick. It counts even while the ghost rests.
pub type Ghost {
  pub readonly moves: List<Move>,
  pub readonly mode: Mode = :resting,
  pub readonly step: Step = 0,
  // The taps whose parts it leaves out.
  pub readonly muted: List<Tap> = [],
  // The taps of a recording that has just been finished, whose moves for this step have been made.
  just_recorded: List<Tap> = [],
  // The taps that may not be where their parts have them, since those have changed or the ghost has
  // started after the last tick.
  astray: List<Tap> = [],
}

pub fn Ghost.new(take moves: List<Move>) -> Ghost { Ghost { moves } }

pub fn Ghost.has_part(self, tap: Tap) -> Bool { @moves.any(move => move.tap == tap) }

// Record is on from when it's pressed until the recording ends.
pub fn Ghost.is_record_on(self) -> Bool { @mode is :waiting | :recording(_) }

pub fn Ghost.is_recording(self, tap: Tap) -> Bool {
  @mode is :recording(recording) and recording.taps.has(tap)
}

// A part that's being recorded can't be muted.
pub fn Ghost.toggle_mute(edit self, tap: Tap) {
  claim @moves == old @moves and @mode == old @mode and @step == old @step

  if @muted.has(tap) {
    @muted.retain(other => other != tap)
    @astray.push(tap)
  } else if not @is_recording(tap) {
    @muted.push(tap)
  }
}

pub fn Ghost.play(edit self) {
  claim @moves == old @moves and @mode is :resting | :playing
  claim @just_recorded.is_empty() and @is_rewound()

  @mode = if @moves.is_empty() { :resting } else { :playing }
  @rewind()
}

// The first lap follows on from the last tick of the parts, as every other does.
fn Ghost.rewind(edit self) {
  @step = 0
  @just_recorded = []
  @astray = Tap.all.filter(tap => @has_part(tap))
}

spec fn Ghost.is_rewound(self) -> Bool {
  @step == 0 and every move in @moves { @astray.has(move.tap) }
}

pub fn Ghost.rest(edit self) {
  claim @moves == old @moves and @mode == :resting

  @mode = :resting
  @just_recorded = []
}

// The ghost plays the parts that it has while it waits, so that a new part can be fitted to that.
pub fn Ghost.wait_to_record(edit self) {
  claim @moves == old @moves and @mode == :waiting
  claim if old @mode == :resting { @is_rewound() }

  if @mode == :resting { @rewind() }
  @mode = :waiting
}

pub fn Ghost.end_recording(edit self) {
  claim @moves == old @moves and @mode is :resting | :playing
  claim @just_recorded
    == if old @mode is :recording(recording) { recording.taps } else { old @just_recorded }

  if @mode is :recording(recording) { @just_recorded = recording.taps }
  @mode = if @moves.is_empty() { :resting } else { :playing }
}

// Shows the ghost that the player has turned a tap. In a recording, that replaces its part for the
// tap. Holding a tap's key counts as a turn, even if the tap was on that note already.
pub fn Ghost.watch(edit self, tap: Tap, from: Opening, to: Opening, is_held: Bool = false) {
  // Playing along outside a recording changes nothing, and a recording never spoils another tap's
  // part.
  claim if old @mode is :resting | :playing { identical(self, old self) }
  claim other_parts(@moves, tap) == other_parts(old @moves, tap)

  // In a recording, a turn does become the end of its tap's part, and the ghost lets go of that
  // tap.
  claim if old @mode is :waiting | :recording(_) and (from != to or is_held) {
    @moves.last_where(move => move.tap == tap) == Move { step: @step, tap, opening: to }
      and @mode is :recording(now)
      and now.taps.has(tap)
  }

  // It makes up no move of its own: it only puts a tap where the player had it, or at rest.
  claim every move in @moves {
    (old @moves).has(move) or [from, to, resting_openings[Int(tap)]].has(move.opening)
  }

  if from == to and not is_held { return }
  if @mode == :waiting {
    if @moves.is_empty() { @step = 0 }
    @mode = :recording(Recording { start: @step })
  }

  :recording(recording) = copy @mode else return
  if not recording.taps.has(tap) {
    @start_part(tap, recording.start, from)
    @muted.retain(other => other != tap)
    @mode = :recording(Recording { ..recording, taps: recording.taps + [tap] })
  }

  @record(Move { step: @step, tap, opening: to })
}

pub spec fn other_parts(moves: [Move], tap: Tap) -> [Move] { moves.filter(move => move.tap != tap) }

// Each lap has to begin with the tap as the recording found it. If the ghost was playing the tap,
// that part is being thrown away, so it begins at rest.
fn Ghost.start_part(edit self, tap: Tap, step: Step, found: Opening) {
  claim other_parts(@moves, tap) == other_parts(old @moves, tap)

  opening = if @has_part(tap) { resting_openings[Int(tap)] } else { found }
  @moves.retain(move => move.tap != tap)
  @moves.push(Move { step, tap, opening, manner: :preset })
  if found != opening {
    @moves.push(Move { step: @step, tap, opening: found, manner: :preset })
  }
}

// A drag makes many turns in one tick. Only the last matters, unless a snap comes between them.
// That may be any tap's, since its strength depends on how far all the others are open.
fn Ghost.record(edit self, move: Move) {
  claim other_parts(@moves, move.tap) == other_parts(old @moves, move.tap)
  claim @moves.last_where(other => other.tap == move.tap) == move and @step == old @step

  if @moves.find_last_where(other => other.tap == move.tap) is some(at) {
    last = @moves[at]
    may_have_snapped = @moves[at..].any(other => other.opening == 0 and other.manner == :turn)
    if last.step == move.step
        and move.opening > 0
        and last.manner == :turn
        and not may_have_snapped {
      @moves[at] = move
      return
    }
  }

  @moves.push(move)
}

// Gives the ghost other parts, without losing its place in the lap. Any recording is abandoned.
// Returns the taps whose openings have changed and that it isn't playing, which should be put at
// rest.
pub fn Ghost.replace_moves(edit self, take moves: List<Move>) -> List<Tap> {
  claim @moves == old moves and @step == old @step and @muted == old @muted
  claim @mode == if old @mode == :resting or @moves.is_empty() { :resting } else { :playing }

  changed = Tap.all.filter(tap => {
    @is_recording(tap) or openings_in_lap(moves, tap) != openings_in_lap(@moves, tap)
  })

  @mode = if moves.is_empty() or @mode == :resting { :resting } else { :playing }
  @moves = moves
  @just_recorded.retain(tap => not changed.has(tap))
  @astray.extend(changed)
  changed.filter(tap => not @is_playing(tap) and not @muted.has(tap))
}

// Returns the moves that put stray taps where the last tick would have left them. They come before
// those of `advance`.
pub fn Ghost.catch_up(edit self) -> List<Move> {
  claim @moves == old @moves and @step == old @step and @mode == old @mode
  claim every move in result { move.manner == :preset and @is_playing(move.tap) }
  claim every tap in old @astray {
    if @is_playing(tap) and openings_in_lap(@moves, tap) is some(part) {
      result.any(move => move.tap == tap and move.opening == part[(@step + 63) % 64])
    }
  }

  step = (@step + lap - 1) % lap
  replace(edit @astray, []).filter(tap => @is_playing(tap)).filter_map(tap => {
    Move { step, tap, opening: (try openings_in_lap(@moves, tap))[step], manner: :preset }
  })
}

// Returns the moves to make before the next tick. The presets come first, so that every tap is
// back as its recording found it before any is snapped.
pub fn Ghost.advance(edit self) -> List<Move> {
  claim @moves == old @moves and @muted == old @muted
  claim if old @mode == :resting { result.is_empty() }

  // It makes every move that's due, unless it's muted, or the player has taken that tap over or has
  // just made it.
  spec left_to_make =
    (old @moves).filter(move => move.step == old @step and not (old @just_recorded).has(move.tap))
  claim if old @mode is :playing | :waiting {
    result == presets_first(left_to_make.filter(move => not @muted.has(move.tap)))
  }

  claim if old @mode is :recording(recording) {
    result == presets_first(
      left_to_make.filter(move => not @muted.has(move.tap) and not recording.taps.has(move.tap))
    )
  }

  claim @just_recorded.is_empty()

  // A recording ends when the lap comes round to its start, and time never begins one.
  claim @step == (old @step + 1) % 64
  claim @mode
    == if old @mode is :recording(recording) and recording.start == @step {
      :playing
    } else {
      old @mode
    }

  due = @moves
    .filter(move => move.step == @step and not @just_recorded.has(move.tap))
    .filter(move => @is_playing(move.tap))
  @just_recorded = []
  @step = (@step + 1) % lap
  if @mode is :recording(recording) and recording.start == @step { @mode = :playing }
  due.filter(move => move.is_preset()) + due.filter(move => not move.is_preset())
}

spec fn presets_first(moves: [Move]) -> [Move] {
  moves.filter(move => move.is_preset()) + moves.filter(move => not move.is_preset())
}

// It keeps its hands off the taps that are muted, and those that the player has taken over.
pub fn Ghost.is_playing(self, tap: Tap) -> Bool {
  @mode != :resting and not @muted.has(tap) and not @is_recording(tap) and @has_part(tap)
}
