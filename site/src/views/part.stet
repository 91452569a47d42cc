// One tap's part, on the roll.
import ../drawing/sheet {
  is_written_on, name_of, percent_across, percent_down, rows, top_of, top_of_sound,
}
import ../rules/editing { Change, Edit }
import ../rules/ghost { bar, lap, ticks_per_beat }
import ../rules/plumbing { Tap }
import ../rules/score { Run, Score, Stretch }
import ../rules/song { middle_note }
import ../state/edits
import ../state/haunting
import ../state/player
import ./cursor { Cursor, Tool, cursor_at }
import ./pointers { Pointers }

live is_locked = haunting.ghost.is_record_on()

// Works out the scores, and makes the edits.
pub view PartSheet(tap: Tap, tool: Tool) {
  var cursor = Cursor { row: :note(middle_note), anchor: 0, step: 0 }

  // The one bar that's shown, on a screen where the whole lap's ticks are too narrow for a finger.
  var zoomed: Int? = none

  // A muted part is shown as it would sound, though the others are shown with its water. The tunes
  // are live values so that a tick, which changes the ghost, doesn't work the scores out again.
  live is_muted = haunting.ghost.muted.has(tap)
  live heard_tune = player.tune_without(haunting.ghost.muted)
  live own_tune = player.tune_without(haunting.ghost.muted.filter(other => other != tap))
  live heard = Score(@heard_tune)
  live score = if @is_muted { Score(@own_tune) } else { @heard }
  live change = tool.change_at(@cursor, @score, tap)

  fn make(chosen: Change?) {
    edits.make(Edit { tap, stretch: @cursor.stretch(), change: chosen else return }, player.tune)
  }

  <div class="part tap-{tap.name}" class.locked={@is_locked} class.silenced={@is_muted}>
    <p class="row-names" aria-hidden="true">
      for top, row in rows key top { <span>{name_of(row, tap)}</span> }
    </p>
    <Stave
      tap={tap}
      cursor={edit @cursor}
      zoomed={edit @zoomed}
      on.use_tool={make(@change)}
      on.rub_out={make(:rub_out)}
    >
      <DragArea cursor={edit @cursor} on.use_tool={make(@change)}>
        <Ruling/>
        <Others score={@heard} tap={tap}/>
        <Playhead/>
      </DragArea>
      <TickNumbers/>
      if haunting.ghost.has_part(tap) { <Marks score={@score} tap={tap}/> }
      <Highlight cursor={@cursor} is_whole_height={@change == :rub_out}/>
    </Stave>
    <Readout score={@score} tap={tap} cursor={@cursor} tool={tool} change={@change}/>
    <Zoom zoomed={edit @zoomed}/>
  </div>
}

// Shows the whole lap or one bar of it, and takes the keys.
view Stave(
  tap: Tap,
  edit cursor: Cursor,
  edit zoomed: Int?,
  children: view(),
  on.use_tool,
  on.rub_out,
) {
  fn press(event: KeyEvent) {
    if event.ctrl or event.meta or event.alt { return }
    match event.key {
      "Enter" | " " => if not event.repeat { on.use_tool() }
      "Delete" | "Backspace" => on.rub_out()
      else => @cursor = @cursor.moved(event) else return
    }

    if @zoomed is not none { @zoomed = @cursor.step / bar }
    event.prevent_default()
  }

  <div
    class="stave"
    role="application"
    tabindex="0"
    aria-label="Edit the {tap.label}'s part"
    aria-describedby="sheet-keys"
    on.keydown={press(event)}
  >
    <div
      class="whole-lap"
      style.width="{if @zoomed is none { 100 } else { 100 * lap / bar }}%"
      style.left="{-100 * (@zoomed else 0)}%"
    >
      children()
    </div>
  </div>
}

// Follows the pointer, which drags out a stretch and uses the tool as it's let go.
view DragArea(edit cursor: Cursor, children: view(), on.use_tool) {
  var pointers = Pointers()

  fn take_hold(event: PointerEvent) {
    if not @pointers.can_grab(event) { return }
    @cursor = cursor_at(event)
    if not @is_locked { @pointers.land(event) }
  }

  fn drag(event: PointerEvent) {
    if @pointers.has(event) { @cursor.step = cursor_at(event).step }
    if @pointers.is_empty() and not event.touch { @cursor = cursor_at(event) }
  }

  fn let_go(event: PointerEvent, is_canceled: Bool = false) {
    if @pointers.lift(event) is none { return }
    if not is_canceled { on.use_tool() }
    @cursor.anchor = @cursor.step
  }

  <svg
    class.dragging={not @pointers.is_empty()}
    viewBox="0 0 {lap} {rows.size}"
    preserveAspectRatio="none"
    aria-hidden="true"
    on.pointerdown={take_hold(event)}
    on.pointermove={drag(event)}
    on.pointerup={let_go(event)}
    on.pointercancel={let_go(event, is_canceled: true)}
  >
    children()
  </svg>
}

view Zoom(edit zoomed: Int?) {
  <div class="zoom" class.in-use={@zoomed is not none} role="group" aria-label="Zoom">
    <button class="small" aria-pressed={@zoomed is none} on.click={@zoomed = none}>"All"</button>
    for at in 0..lap / bar {
      <button class="small" aria-pressed={@zoomed == at} on.click={@zoomed = at}>
        "Bar {at + 1}"
      </button>
    }
  </div>
}

view Readout(score: Score, tap: Tap, cursor: Cursor, tool: Tool, change: Change?) {
  <p class="readout">
    <span role="status">
      <span class="reading">{readout(score, tap, cursor)}</span>
      <span class="sr-only">", on the row for {name_of(cursor.row, tap)}"</span>
    </span>
    if @is_locked {
      <span class="advice">"There's no editing during a recording."</span>
    } else {
      <span class="advice for-pointer">{advice(tap, change)}</span>
      <span class="advice for-keys" id="sheet-keys">
        "Arrows, Page Up/Down, Home and End move. Shift stretches. Enter {if tool == :write { "writes" } else { "rubs out" }}. Delete rubs out."
      </span>
    }
  </p>
}

fn ticks_in(stretch: Stretch) -> Text {
  if stretch.first == stretch.last { return "Tick {stretch.first + 1}" }
  "Ticks {stretch.first + 1} to {stretch.last + 1}"
}

fn readout(score: Score, tap: Tap, cursor: Cursor) -> Text {
  ticks = ticks_in(cursor.stretch())
  if cursor.anchor != cursor.step { return ticks }
  if not haunting.ghost.has_part(tap) { return "{ticks}: no part yet" }
  tick = score.ticks[cursor.step]
  knock = if score.has_knock(tap, cursor.step) { "a knock, then " } else { "" }
  muted = if haunting.ghost.muted.has(tap) { " (muted)" } else { "" }
  "{ticks}: {knock}{tick.sound(tap).word()} at {tick.openings[Int(tap)]}%{muted}"
}

fn advice(tap: Tap, change: Change?) -> Text {
  chosen = change else return "Drag along a note's row to write it."
  match chosen {
    :write(note) => "Drag to write {name_of(:note(note), tap)}."
    :put_knock => "Press to put a knock."
    :take_knock => "Press to take the knock off."
    :rub_out => "Drag to rub out."
  }
}

view Highlight(cursor: Cursor, is_whole_height: Bool) {
  live stretch = cursor.stretch()
  live top = if is_whole_height { 1 } else { top_of(cursor.row) }

  <div
    class="cursor"
    style.left="{percent_across(@stretch.first)}%"
    style.width="{percent_across(@stretch.size())}%"
    style.top="{percent_down(F64(@top))}%"
    style.height="{percent_down(F64(if is_whole_height { rows.size - 1 } else { 1 }))}%"
  ></div>
}

view Ruling() {
  for top, row in rows key top {
    if is_written_on(row) {
      <rect class="lane" y={F64(top) + 0.06} width={lap} height="0.88"/>
    }
  }
  for step in 0..lap {
    <path
      class="line"
      class.beat={step % ticks_per_beat == 0}
      class.bar={step % bar == 0}
      d="M {step} {if step % ticks_per_beat == 0 { 0 } else { 1 }} V {rows.size}"
    />
  }
}

view TickNumbers() {
  for step in 0..lap by ticks_per_beat {
    <span class="number" aria-hidden="true" style.left="{percent_across(step)}%">"{step + 1}"</span>
  }
}

view Playhead() {
  if haunting.ghost.mode != :resting {
    <path class="playhead" d="M {haunting.ghost.step} 0 V {rows.size}"/>
  }
}

view Others(score: Score, tap: Tap) {
  for other in Tap.all {
    if other != tap and haunting.ghost.has_part(other) and not haunting.ghost.muted.has(other) {
      <path class="other tap-{other.name}" d={outline(score, other)}/>
    }
  }
}

// Another tap's part, on the rows that its own notes would have.
fn outline(score: Score, tap: Tap) -> Text {
  var path = ""
  for Run { stretch, sound } in score.runs(tap) {
    path += "M {stretch.first} {(top_of_sound(sound, tap) + 0.5).round_to(2)} H {stretch.last + 1} "
  }

  for step in score.knocks(tap) { path += "M {step} {top_of(:knocks)} m 0.5 0.2 v 0.6 " }
  path
}

view Marks(score: Score, tap: Tap) {
  for run in score.runs(tap) key run.stretch.first {
    top = top_of_sound(run.sound, tap)
    <Mark
      class="run"
      class.bent={top != top.round()}
      class.unsung={run.sound is not :note(_)}
      stretch={run.stretch}
      top={top}
      word={run.sound.word()}
    />
  }
  for step in score.knocks(tap) {
    <Mark
      class="knock"
      stretch={Stretch.between(step, step)}
      top={F64(top_of(:knocks))}
      word="knock"
    />
  }
}

view Mark(stretch: Stretch, top: F64, word: Str, ...div) {
  <div
    class="mark"
    style.left="{percent_across(stretch.first)}%"
    style.width="{percent_across(stretch.size())}%"
    style.top="{percent_down(top)}%"
    ...
  >
    <span class="sr-only">"{ticks_in(stretch)}: "</span>
    <span class="word">{word}</span>
  </div>
}
