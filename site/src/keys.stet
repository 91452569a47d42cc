// Playing from the keyboard. Each tap has a column of three keys, for a high, a middle and a low
// note. Holding one opens the tap, and letting go snaps it shut.
import widgets/shortcuts
import ./player
import ./rules/plumbing { Tap }

// Keys go by where they are, so these are their names on a QWERTY keyboard.
const rows: [(Str, Int)] = [("QWERTY", 5), ("ASDFGH", 3), ("ZXCVBN", 1)]

data Key { tap: Tap, note: Int }

// These are in the order that they were pressed.
var held: List<Key> = []

type Shortcut = undo | redo

const commands = [
  shortcuts.Command { id: Shortcut.undo, label: "Undo", keys: "mod+z" },
  shortcuts.Command { id: Shortcut.redo, label: "Redo", keys: "mod+shift+z" },
]

var listener = shortcuts.Listener()

pub fn letters_for(tap: Tap) -> List<Char> { rows.map(((letters, _)) => Char(letters[Int(tap)])) }

fn key_for(code: Str) -> Key? {
  for (letters, note) in rows {
    for tap in Tap.all {
      if code == "Key{Char(letters[Int(tap)])}" { return Key { tap, note } }
    }
  }

  none
}

pub fn press(event: KeyEvent) {
  // A Mac doesn't report the keys that are let go while Command is down.
  if event.meta { release_all() }
  match @listener.press(event, commands) {
    some(:undo) => player.undo()
    some(:redo) => player.redo()
    none => {}
  }

  if event.ctrl or event.meta or event.alt { return }
  if event.key == "Escape" { player.hush() }
  key = key_for(event.code) else return

  // This also keeps the list of pipes, if it has the focus, from jumping to that letter.
  event.prevent_default()
  if event.repeat or @held.has(key) { return }
  @held.push(key)
  player.find_note(key.tap, note: key.note)
}

pub fn release(event: KeyEvent) {
  key = key_for(event.code) else return
  if not @held.has(key) { return }
  @held.retain(other => other != key)
  match @held.last_where(other => other.tap == key.tap) {
    some(other) => player.find_note(other.tap, note: other.note)
    none => player.turn(key.tap, 0)
  }
}

fn release_all() {
  for key in replace(edit @held, []) { player.turn(key.tap, 0) }
}

// A key that's let go in another window is never reported.
task release_on_blur {
  loop {
    await Window.wait_for(["blur"])
    release_all()
  }
}
