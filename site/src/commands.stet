// The keys that give a command. Those that play the taps are in state/keys.stet.
import widgets/shortcuts
import ./state/edits
import ./state/player

type Shortcut = undo | redo

const commands = [
  shortcuts.Command { id: Shortcut.undo, label: "Undo", keys: "mod+z" },
  shortcuts.Command { id: Shortcut.redo, label: "Redo", keys: "mod+shift+z" },
]

var listener = shortcuts.Listener()

pub fn press(event: KeyEvent) {
  match @listener.press(event, commands) {
    some(:undo) => edits.undo()
    some(:redo) => edits.redo()
    none => {}
  }

  if event.key == "Escape" and not (event.ctrl or event.meta or event.alt) { player.hush() }
}
