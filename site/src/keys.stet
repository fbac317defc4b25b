// The keyboard shortcuts.
import widgets/shortcuts { Command, Listener }
import ./desk

type Shortcut = check | next | previous | close

const while_editing: List<Command<Shortcut>> = [
  Command { id: Shortcut.check, label: "Check the passage", keys: "mod+enter" },
]

const while_reading: List<Command<Shortcut>> = [
  Command { id: Shortcut.next, label: "Next result", keys: "j" },
  Command { id: Shortcut.previous, label: "Previous result", keys: "k" },
  Command { id: Shortcut.close, label: "Close the working", keys: "escape" },
]

var listener = Listener()

pub fn press(event: KeyEvent) {
  commands = if desk.draft is none { while_reading } else { while_editing }
  shortcut = @listener.press(event, commands) else return
  match shortcut {
    :check => desk.check_draft()
    :next => desk.step(1)
    :previous => desk.step(-1)
    :close => desk.close()
  }
}
