// Playing from the keyboard. Each tap has a column of three keys, for a high, a middle and a low
// note. Holding one opens the tap, and letting go snaps it shut.
import page
import widgets/shortcuts
import ./player { Key }
import ./rules/plumbing { Tap }

// Keys go by where they are, so these are their names on a QWERTY keyboard.
const rows: [(Str, Int)] = [("QWERTY", 5), ("ASDFGH", 3), ("ZXCVBN", 1)]

type Shortcut = undo | redo

const commands = [
  shortcuts.Command { id: Shortcut.undo, label: "Undo", keys: "mod+z" },
  shortcuts.Command { id: Shortcut.redo, label: "Redo", keys: "mod+shift+z" },
]

var listener = shortcuts.Listener()

pub fn letters_for(tap: Tap) -> List<Char> { rows.map(((letters, _)) => Char(letters[Int(tap)])) }

fn key_for(code: Str) -> Key? {
  for (letters, note) in rows {
    for tap in Tap.all {
      if code == "Key{Char(letters[Int(tap)])}" { return Key { tap, note } }
    }
  }

  none
}

pub fn press(event: KeyEvent) {
  // A Mac doesn't report the keys that are let go while Command is down.
  if event.meta { player.release_keys() }
  match @listener.press(event, commands) {
    some(:undo) => player.undo()
    some(:redo) => player.redo()
    none => {}
  }

  if event.ctrl or event.meta or event.alt { return }
  if event.key == "Escape" { player.hush() }
  key = key_for(event.code) else return

  // This also keeps the list of pipes, if it has the focus, from jumping to that letter.
  event.prevent_default()
  if not event.repeat { player.hold_key(key) }
}

pub fn release(event: KeyEvent) {
  if key_for(event.code) is some(key) { player.release_key(key) }
}

// A key that's let go in another window, in the browser's menu or during its drag is never
// reported.
task release_on_leaving {
  loop {
    await Window.wait_for(["blur", "contextmenu", "dragstart"])
    player.release_keys()
  }
}

// Nor is one that's let go in an open list. No event says that one has opened, and `:is` spares a
// browser that doesn't know `:open`.
task release_in_list {
  run while player.is_holding_keys

  loop {
    _ = await Window.next_frame()
    if page.exists("select:is(:open)") { player.release_keys() }
  }
}
