// The last four bars, printed on the only roll of paper that's to hand.
import ../player
import ../rules/ghost { lap }
import ../rules/plumbing { Tap }
import ../rules/roll { Column }

// The picture is one unit wide for each step, and 100 high.
pub view PaperRoll() {
  live columns = player.roll.columns

  <div class="roll" class.recording={player.ghost.mode is :learning(_)}>
    <p class="legend" aria-hidden="true">
      <span>"yelps"</span><span>"notes"</span><span>"knocks"</span>
    </p>
    <svg
      viewBox="0 0 {lap} 100"
      preserveAspectRatio="none"
      role="img"
      aria-label="The notes, knocks and yelps of the last four bars"
    >
      for step in 0..lap by 4 {
        <path class="beat" class.bar={step % 16 == 0} d="M {step} 0 V 100"/>
      }
      <path class="knocks" d={strokes(@columns, column => knock_stroke(column))}/>
      <path
        class="yelps"
        d={strokes(@columns, column => if column.has_yelp {
          "m 0.5 4 v 8 m 0 5 v 0.5"
        } else {
          none
        })}
      />
      for tap in Tap.all {
        <path
          class="sung tap-{tap.name}"
          d={strokes(@columns, column => note_stroke(column, tap))}
        />
      }
      <path class="playhead" d="M {player.ghost.step} 0 V 100"/>
    </svg>
    <div class="tube"></div>
  </div>
}

// Joins the columns' strokes into one path. Each starts from the top left corner of its column.
fn strokes(columns: [Column], stroke_of: fn(Column) -> Text?) -> Text {
  var path = ""
  for step, column in columns {
    if stroke_of(column) is some(stroke) { path += "M {step} 0 {stroke} " }
  }

  path
}

fn knock_stroke(column: Column) -> Text? {
  if column.knock == 0.0 { return none }
  "m 0.5 100 v {(-30.0 * column.knock).round_to(1)}"
}

// The highest note, E6, is near the top, and the lowest is just above the knocks.
fn note_stroke(column: Column, tap: Tap) -> Text? {
  pitch = try try column.pitches.get(Int(tap))
  "m 0 {(10.0 + 1.4 * (88.0 - pitch)).round_to(1)} h 1"
}
