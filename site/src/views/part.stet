// One tap's part, on the roll.
import ../player
import ../rules/editing { Note }
import ../rules/ghost { lap }
import ../rules/plumbing { Tap }
import ../rules/score { Run, Score, Stretch }
import ../rules/song { Sound, note_name, notes_per_tap, pitch_of_note, place_among_notes }

type Row = ticks | gushes | note(Note) | dribbles | knocks

// The sheet is one unit wide for each tick, and one high for each of these.
const rows: List<Row> = [
  :ticks, :gushes, :note(5), :note(4), :note(3), :note(2), :note(1), :note(0), :dribbles, :knocks,
]

fn top_of(row: Row) -> Int { rows.find(row) else panic("every row is listed") }

fn name_of(row: Row, tap: Tap) -> Text {
  match row {
    :ticks => "tick"
    :gushes => "gushes"
    :note(note) => note_name(pitch_of_note(tap, note))
    :dribbles => "dribbles"
    :knocks => "knocks"
  }
}

// A note that's bent out of the scale lies between two rows.
fn top_of_sound(made: Sound, tap: Tap) -> F64 {
  match made {
    :note(pitch) => F64(top_of(:note(0))) - place_among_notes(tap, pitch)
    :gushing => F64(top_of(:gushes))
    :dribbling | :shut => F64(top_of(:dribbles))
  }
}

fn ticks_in(stretch: Stretch) -> Text {
  if stretch.first == stretch.last { return "Tick {stretch.first + 1}" }
  "Ticks {stretch.first + 1} to {stretch.last + 1}"
}

fn percent_across(ticks: Int) -> F64 { 100.0 * F64(ticks) / F64(lap) }

pub view PartSheet(tap: Tap) {
  live score = Score(player.tune.pipework, player.tune.openings, player.tune.moves)

  <div class="part tap-{tap.name}">
    <p class="row-names" aria-hidden="true">
      for top, row in rows key top { <span>{name_of(row, tap)}</span> }
    </p>
    <div class="sheet">
      <svg viewBox="0 0 {lap} {rows.size}" preserveAspectRatio="none" aria-hidden="true">
        <Ruling/>
        for other in Tap.all {
          if other != tap and player.ghost.knows(other) {
            <path class="other tap-{other.name}" d={outline(@score, other)}/>
          }
        }
        <Playhead/>
      </svg>
      for step in 0..lap by 4 {
        <span class="number" aria-hidden="true" style.left="{percent_across(step)}%">
          "{step + 1}"
        </span>
      }
      if player.ghost.knows(tap) { <Marks score={@score} tap={tap}/> }
    </div>
  </div>
}

view Ruling() {
  for top, row in rows key top {
    if row is :note(_) | :knocks {
      <rect class="lane" y={F64(top) + 0.06} width={lap} height="0.88"/>
    }
  }
  for step in 0..lap {
    <path
      class="line"
      class.beat={step % 4 == 0}
      class.bar={step % 16 == 0}
      d="M {step} {if step % 4 == 0 { 0 } else { 1 }} V {rows.size}"
    />
  }
}

view Playhead() {
  if player.ghost.mode != :resting {
    <path class="playhead" d="M {player.ghost.step} 0 V {rows.size}"/>
  }
}

// Another tap's part, on the rows that its own notes would have.
fn outline(score: Score, tap: Tap) -> Text {
  var path = ""
  for Run { stretch, sound } in score.runs(tap) {
    path += "M {stretch.first} {(top_of_sound(sound, tap) + 0.5).round_to(2)} H {stretch.last + 1} "
  }

  for step in score.knocks(tap) { path += "M {step} {top_of(:knocks)} m 0.5 0.2 v 0.6 " }
  path
}

view Marks(score: Score, tap: Tap) {
  for run in score.runs(tap) key run.stretch.first {
    top = top_of_sound(run.sound, tap)
    <Mark
      class="run"
      class.bent={top != top.round()}
      class.unsung={run.sound is not :note(_)}
      stretch={run.stretch}
      top={top}
      word={run.sound.word()}
    />
  }
  for step in score.knocks(tap) {
    <Mark
      class="knock"
      stretch={Stretch.between(step, step)}
      top={F64(top_of(:knocks))}
      word="knock"
    />
  }
}

view Mark(stretch: Stretch, top: F64, word: Str, ...div) {
  <div
    class="mark"
    style.left="{percent_across(stretch.first)}%"
    style.width="{percent_across(stretch.last + 1 - stretch.first)}%"
    style.top="{(100.0 * top / F64(rows.size)).round_to(2)}%"
    ...
  >
    <span class="sr-only">"{ticks_in(stretch)}: "</span>
    <span class="word">{word}</span>
  </div>
}
