// The cursor on a part's sheet: how the pointer and the keys move it, and what a tool does there.
import ../drawing/sheet { Row, is_written_on, rows, top_of }
import ../rules/editing { Change }
import ../rules/ghost { Step, bar, lap }
import ../rules/plumbing { Tap }
import ../rules/score { Score, Stretch }

// The ticks from `anchor` to `step`, on one row.
pub data Cursor { row: Row, anchor: Step, step: Step }

pub fn Cursor.stretch(self) -> Stretch { Stretch.between(@anchor, @step) }

pub fn cursor_at(event: PointerEvent) -> Cursor {
  step = (F64(lap) * event.x / event.width).floor().to_int_clamped(0, lap - 1)
  top = (F64(rows.size) * event.y / event.height).floor().to_int_clamped(0, rows.size - 1)
  Cursor { row: rows[top], anchor: step, step }
}

// Where a key takes the cursor, if it's one that does. With Shift, it makes a stretch.
pub fn Cursor.moved(self, event: KeyEvent) -> Cursor? {
  step = match event.key {
    "ArrowUp" => return Cursor { ..self, row: row_above(@row) }
    "ArrowDown" => return Cursor { ..self, row: row_below(@row) }
    "ArrowLeft" => @step - 1
    "ArrowRight" => @step + 1
    "PageUp" => @step - bar
    "PageDown" => @step + bar
    "Home" => 0
    "End" => lap - 1
    else => return none
  }

  on_sheet = step.clamp(0, lap - 1)
  Cursor { row: @row, anchor: if event.shift { @anchor } else { on_sheet }, step: on_sheet }
}

fn row_above(row: Row) -> Row { rows[..top_of(row)].last_where(is_written_on) else row }
fn row_below(row: Row) -> Row { rows[top_of(row) + 1..].first_where(is_written_on) else row }

pub table Tool | label: Str {
  write        | "Write"
  rub_out      | "Rub out"
}

// What the tool would do at the cursor. A stretch of knocks goes the same way as its first.
pub fn Tool.change_at(self, cursor: Cursor, score: Score, tap: Tap) -> Change? {
  match cursor.row {
    :ticks => none
    _ if self == :rub_out => :rub_out
    :note(note) => :write(note)
    :knocks => if score.has_knock(tap, cursor.anchor) { :take_knock } else { :put_knock }
    :gushes | :dribbles => none
  }
}
