// The last four bars or one of the ghost's parts, on the only roll of paper that's to hand.
import icons { Icon }
import widgets/tabs
import ../drawing/roll { Column }
import ../rules/ghost { bar, lap, ticks_per_beat }
import ../rules/plumbing { Tap }
import ../state/edits
import ../state/haunting
import ../state/room
import ./cursor { Tool }
import ./part { PartSheet }

// The tap whose part is shown. With none, the roll shows what's been heard.
var chosen: Tap? = none
var tool = Tool.write

const choices: List<Tap?> = [none] + Tap.all.map(tap => some(tap))

pub view PaperRoll() {
  <section class="roll" aria-label="The roll">
    <div class="toolbar">
      <tabs.Tabs
        id="roll"
        class="choices"
        aria-label="Show on the roll"
        items={choices}
        selected={@chosen}
        on.select={@chosen = value}
      >
        view label(choice) {
          if choice is some(tap) { <PartName tap={tap}/> } else { "Heard" }
        }
      </tabs.Tabs>
      if @chosen is some(tap) {
        <Tools/>
        <MuteButton tap={tap}/>
      }
      <button
        class="small"
        aria-label="Undo"
        title="Undo (Ctrl+Z or ⌘Z)"
        disabled={not edits.can_undo}
        on.click={edits.undo()}
      >
        <Icon name={icons.undo_2}/>
      </button>
      <button
        class="small"
        aria-label="Redo"
        title="Redo (Ctrl+Shift+Z or ⇧⌘Z)"
        disabled={not edits.can_redo}
        on.click={edits.redo()}
      >
        <Icon name={icons.redo_2}/>
      </button>
    </div>
    <tabs.Panel id="roll" class="paper" class.recording={haunting.ghost.mode is :recording(_)}>
      if @chosen is some(tap) { <PartSheet tap={tap} tool={@tool}/> } else { <Heard/> }
      <div class="tube"></div>
    </tabs.Panel>
  </section>
}

view Tools() {
  <div class="segmented" role="group" aria-label="Tool">
    for choice in Tool.all {
      <button
        class="small"
        aria-pressed={choice == @tool}
        disabled={haunting.ghost.is_record_on()}
        on.click={@tool = choice}
      >
        {choice.label}
      </button>
    }
  </div>
}

view MuteButton(tap: Tap) {
  live is_muted = haunting.ghost.muted.has(tap)
  live has_part = haunting.ghost.has_part(tap) and not haunting.ghost.is_recording(tap)

  <button
    class="small"
    aria-label="Mute the {tap.label}'s part"
    aria-pressed={@is_muted}
    disabled={not @is_muted and not @has_part}
    on.click={haunting.toggle_mute(tap)}
  >
    "Mute"
  </button>
}

view PartName(tap: Tap) {
  <span
    class="part-name tap-{tap.name}"
    class.known={haunting.ghost.has_part(tap)}
    class.silenced={haunting.ghost.muted.has(tap)}
  >
    {tap.label}<span class="sr-only">" part"</span>
  </span>
}

// The picture is one unit wide for each step, and 100 high.
view Heard() {
  live columns = room.roll.columns

  <p class="legend" aria-hidden="true">
    <span>"yelps"</span><span>"notes"</span><span>"knocks"</span>
  </p>
  <svg
    viewBox="0 0 {lap} 100"
    preserveAspectRatio="none"
    role="img"
    aria-label="The notes, knocks and yelps of the last four bars"
  >
    for step in 0..lap by ticks_per_beat {
      <path class="beat" class.bar={step % bar == 0} d="M {step} 0 V 100"/>
    }
    <path class="knocks" d={strokes(@columns, column => knock_stroke(column))}/>
    <path
      class="yelps"
      d={strokes(@columns, column => if column.has_yelp {
        "m 0.5 4 v 8 m 0 5 v 0.5"
      } else {
        none
      })}
    />
    for tap in Tap.all {
      <path class="sung tap-{tap.name}" d={strokes(@columns, column => note_stroke(column, tap))}/>
    }
    <path class="playhead" d="M {haunting.ghost.step} 0 V 100"/>
  </svg>
}

// Joins the columns' strokes into one path. Each starts from the top left corner of its column.
fn strokes(columns: [Column], stroke_of: fn(Column) -> Text?) -> Text {
  var path = ""
  for step, column in columns {
    if stroke_of(column) is some(stroke) { path += "M {step} 0 {stroke} " }
  }

  path
}

fn knock_stroke(column: Column) -> Text? {
  if column.knock == 0.0 { return none }
  "m 0.5 100 v {(-30.0 * column.knock).round_to(1)}"
}

// The highest note, E6, is near the top, and the lowest is just above the knocks.
fn note_stroke(column: Column, tap: Tap) -> Text? {
  pitch = try try column.pitches.get(Int(tap))
  "m 0 {(10.0 + 1.4 * (88.0 - pitch)).round_to(1)} h 1"
}
