// Playing from the keyboard. Each tap has a column of three keys, for a high, a middle and a low
// note. Holding one opens the tap, and letting go snaps it shut.
//
// A held key stops counting in three ways:
// - `release`: it's let go.
// - `release_all`: the page may not hear it being let go, so its tap snaps now. That's when Command
//   is pressed, the window is left, text is dragged, or the browser's menu or a list opens.
// - `forget_all`: Hush or another tune has set every tap, so nothing snaps.
import page
import ../rules/plumbing { Tap }
import ./taps

data Key { tap: Tap, note: Int }

// Keys go by where they are, so these are their names on a QWERTY keyboard.
const rows: [(Str, Int)] = [("QWERTY", 5), ("ASDFGH", 3), ("ZXCVBN", 1)]

// The keys that count, in the order that they were pressed.
var held: List<Key> = []

pub fn letters_for(tap: Tap) -> List<Char> { rows.map(((letters, _)) => Char(letters[Int(tap)])) }

fn key_for(code: Str) -> Key? {
  for (letters, note) in rows {
    for tap in Tap.all {
      if code == "Key{Char(letters[Int(tap)])}" { return Key { tap, note } }
    }
  }

  none
}

fn sing(key: Key) { taps.find_note(key.tap, key.note, is_held: true) }

pub fn press(event: KeyEvent) {
  // A Mac doesn't report the keys that are let go while Command is down.
  if event.meta { release_all() }
  if event.ctrl or event.meta or event.alt { return }
  key = key_for(event.code) else return

  // This also keeps the list of pipes, if it has the focus, from jumping to that letter.
  event.prevent_default()
  if event.repeat or @held.has(key) { return }
  @held.push(key)
  sing(key)
}

// A key that's down when Record is pressed counts as pressed then, so that its note is recorded.
pub fn press_again() {
  for key in @held { sing(key) }
}

pub fn release(event: KeyEvent) {
  key = key_for(event.code) else return
  if not @held.has(key) { return }
  @held.retain(other => other != key)
  match @held.last_where(other => other.tap == key.tap) {
    some(other) => sing(other)
    none => taps.turn(key.tap, 0)
  }
}

fn release_all() {
  for key in replace(edit @held, []) { taps.turn(key.tap, 0) }
}

// A key that's still down then does nothing until it's pressed again.
pub fn forget_all() { @held = [] }

// A key that's let go in another window, in the browser's menu or during its drag is never
// reported.
task release_on_leaving {
  loop {
    await Window.wait_for(["blur", "contextmenu", "dragstart"])
    release_all()
  }
}

// Nor is one that's let go in an open list. No event says that one has opened, and `:is` spares a
// browser that doesn't know `:open`.
task release_in_list {
  run while not @held.is_empty()

  loop {
    _ = await Window.next_frame()
    if page.exists("select:is(:open)") { release_all() }
  }
}

// For such a browser, a list also reports the press of the mouse that opens it.
pub fn notice_list_opening() { release_all() }
