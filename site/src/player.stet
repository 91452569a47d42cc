// The bathroom as it is now, the clock that moves it, and what the player can do to it.
import ./drawing/roll { Roll }
import ./rules/bathroom { Bathroom, Beat, shower_water }
import ./rules/editing { Edit }
import ./rules/ghost { Ghost, Tempo, ticks_per_beat, usual_tempo }
import ./rules/plumbing {
  Cushion, Length, Opening, Openings, Pipe, Pipework, Tap, resting_openings,
}
import ./rules/song { middle_note, opening_for_note, song }
import ./rules/undo_history { UndoHistory }
import ./rules/tune { Tune }

// What was heard on a tick. `time` is in milliseconds, on the clock of the page's frames.
pub data Played { key tick: Int, time: F64, beat: Beat }

// One of a tap's keys on the keyboard.
pub data Key { tap: Tap, note: Int }

const ticks_remembered = 6

pub var room = Bathroom(Pipework {}, resting_openings)
pub var ghost = Ghost([])
var history = UndoHistory([])
pub var tempo: Tempo = usual_tempo
pub var roll = Roll()
pub var ticks = 0

// How much of the current tick has passed, from 0 to 1.
pub var phase = 0.0

// The last few ticks, oldest first.
pub var recent: List<Played> = []

// The tap that the ghost last had its hands on.
pub var haunted_tap: Tap? = none

// The keys that are holding their taps open, in the order that they were pressed.
var held: List<Key> = []

pub live is_holding_keys = not @held.is_empty()

pub live flows = @room.flows()
pub live songs = Tap.all.map(tap => song(tap, @flows.out_of(tap)))
pub live water = shower_water(@flows)

pub live can_undo = @ghost.is_record_on() or @history.can_undo()
pub live can_redo = not @ghost.is_record_on() and @history.can_redo()

pub live tune = Tune {
  tempo: @tempo,
  pipework: @room.pipework,
  openings: own_openings([]),
  moves: @ghost.moves,
}

// The ghost's taps are always on the move, so a tune has those at rest.
fn own_openings(left_alone: [Tap]) -> Openings {
  var openings = @room.openings
  for tap in Tap.all {
    if @ghost.has_part(tap) and not left_alone.has(tap) {
      openings[Int(tap)] = resting_openings[Int(tap)]
    }
  }

  openings
}

// The tune as it sounds with some parts muted, whose taps are then the player's.
pub fn tune_without(muted: [Tap]) -> Tune {
  moves = @ghost.moves.filter(move => not muted.has(move.tap))
  Tune { ..@tune, openings: own_openings(muted), moves }
}

pub fn load(chosen: Tune) {
  @room = Bathroom(chosen.pipework, chosen.openings)
  @ghost = Ghost(chosen.moves)
  @history = UndoHistory(chosen.moves)
  @tempo = chosen.tempo
  @roll = Roll()
  @haunted_tap = none
  @held = []
}

pub fn turn(tap: Tap, opening: Opening, is_held: Bool = false) {
  @ghost.watch(tap, @room.openings[Int(tap)], opening, is_held)
  @room.turn(tap, opening)
}

pub fn find_note(tap: Tap) {
  turn(tap, opening_for_note(@room.pipework, @room.openings, tap, middle_note))
}

fn sing(key: Key) {
  turn(key.tap, opening_for_note(@room.pipework, @room.openings, key.tap, key.note), is_held: true)
}

pub fn hold_key(key: Key) {
  if @held.has(key) { return }
  @held.push(key)
  sing(key)
}

pub fn release_key(key: Key) {
  if not @held.has(key) { return }
  @held.retain(other => other != key)
  match @held.last_where(other => other.tap == key.tap) {
    some(other) => sing(other)
    none => turn(key.tap, 0)
  }
}

pub fn release_keys() {
  for key in replace(edit @held, []) { turn(key.tap, 0) }
}

// A tap that's shut already is flung open first, so that it can be played like a drum.
pub fn snap(tap: Tap) {
  if @room.openings[Int(tap)] == 0 { find_note(tap) }
  turn(tap, 0)
}

pub fn set_length(pipe: Pipe, length: Length) { @room.pipework.lengths[Int(pipe)] = length }
pub fn set_cushion(pipe: Pipe, cushion: Cushion) { @room.pipework.cushions[Int(pipe)] = cushion }
pub fn set_tempo(beats_a_minute: Tempo) { @tempo = beats_a_minute }

pub fn start_ghost() { @ghost.play() }

pub fn end_recording() {
  @ghost.end_recording()
  @history.add(@ghost.moves)
}

// A key that's down already counts as pressed now, so that its note is recorded.
pub fn wait_to_record() {
  @ghost.wait_to_record()
  @room.settle()
  for key in copy @held { sing(key) }
}

pub fn edit_part(wanted: Edit) {
  if @ghost.is_record_on() { return }
  @history.add(wanted.moves_for(@tune))
  follow_history()
}

// A recording isn't in the undo history until it ends, so one that's under way is just dropped.
pub fn undo() {
  if not @can_undo { return }
  if not @ghost.is_record_on() { @history.undo() }
  follow_history()
}

pub fn redo() {
  if not @can_redo { return }
  @history.redo()
  follow_history()
}

fn follow_history() {
  for tap in @ghost.replace_moves(@history.parts) { put_at_rest(tap) }
  if @ghost.mode == :resting { @haunted_tap = none }
}

pub fn toggle_mute(tap: Tap) {
  if @ghost.is_playing(tap) { put_at_rest(tap) }
  @ghost.toggle_mute(tap)
}

// The other taps' next snaps are judged by the water that this leaves them, as on the roll.
fn put_at_rest(tap: Tap) {
  @room.ease(tap, resting_openings[Int(tap)])
  @room.settle()
}

// The ghost leaves its taps as they were at first, so that no note drones on.
pub fn stop_ghost() {
  for tap in Tap.all {
    if @ghost.is_playing(tap) { @room.ease(tap, resting_openings[Int(tap)]) }
  }

  @ghost.rest()
  @history.add(@ghost.moves)
  @haunted_tap = none
}

// A key that's still down no longer counts, so letting it go doesn't knock.
pub fn hush() {
  @held = []
  stop_ghost()
  for tap in Tap.all { @room.ease(tap, resting_openings[Int(tap)]) }
}

task keep_time {
  var last_tick = await Window.next_frame()
  loop {
    now = await Window.next_frame()
    ms_per_tick = 60_000.0 / F64(ticks_per_beat * @tempo)

    // A hidden tab gets no frames. The ticks that it missed are dropped, and not played in a rush.
    if now - last_tick > 4.0 * ms_per_tick { last_tick = now - ms_per_tick }
    while now - last_tick >= ms_per_tick {
      last_tick += ms_per_tick
      tick(last_tick)
    }

    @phase = (now - last_tick) / ms_per_tick
  }
}

fn tick(time: F64) {
  (step, was_in_lesson) = (@ghost.step, @ghost.is_record_on())
  @room.make_all(@ghost.catch_up())
  moves = @ghost.advance()
  @room.make_all(moves)
  if moves.last() is some(move) { @haunted_tap = move.tap }
  if was_in_lesson and not @ghost.is_record_on() { @history.add(@ghost.moves) }

  beat = @room.tick()
  @roll.mark(step, @songs, beat)
  @ticks += 1
  @recent.push(Played { tick: @ticks, time, beat })
  if @recent.size > ticks_remembered { _ = @recent.remove(0) }
}
