// The sheet that a part is drawn on: its rows, and where a tick or a sound lies on it.
import ../rules/editing { Note }
import ../rules/ghost { lap }
import ../rules/plumbing { Tap }
import ../rules/song { Sound, note_name, pitch_of_note, place_among_notes }

pub type Row = ticks | gushes | note(Note) | dribbles | knocks

// The sheet is one unit wide for each tick, and one high for each of these.
pub const rows: List<Row> = [
  :ticks, :gushes, :note(5), :note(4), :note(3), :note(2), :note(1), :note(0), :dribbles, :knocks,
]

pub fn is_written_on(row: Row) -> Bool { row is :note(_) | :knocks }
pub fn top_of(row: Row) -> Int { rows.find(row) else panic("every row is listed") }

pub fn name_of(row: Row, tap: Tap) -> Text {
  match row {
    :ticks => "tick"
    :gushes => "gushes"
    :note(note) => note_name(pitch_of_note(tap, note))
    :dribbles => "dribbles"
    :knocks => "knocks"
  }
}

// A note that's bent out of the scale lies between two rows.
pub fn top_of_sound(made: Sound, tap: Tap) -> F64 {
  match made {
    :note(pitch) => F64(top_of(:note(0))) - place_among_notes(tap, pitch)
    :gushing => F64(top_of(:gushes))
    :dribbling | :shut => F64(top_of(:dribbles))
  }
}

pub fn percent_across(ticks: Int) -> F64 { 100.0 * F64(ticks) / F64(lap) }
pub fn percent_down(height: F64) -> F64 { (100.0 * height / F64(rows.size)).round_to(2) }
