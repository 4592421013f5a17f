// The keyboard shortcuts.
import widgets/shortcuts { Command, Listener }
import ./play { Request }

pub const commands: List<Command<Request>> = [
  Command { id: :call_out('A'), label: "Call out A", keys: "a" },
  Command { id: :call_out('E'), label: "Call out E", keys: "e" },
  Command { id: :call_out('I'), label: "Call out I", keys: "i" },
  Command { id: :call_out('O'), label: "Call out O", keys: "o" },
  Command { id: :call_out('U'), label: "Call out U", keys: "u" },
  Command { id: :undo, label: "Undo", keys: "z" },
  Command { id: :start_over, label: "Start over", keys: "r" },
  Command { id: :hint, label: "Hint", keys: "h" },
]

var listener = Listener()

pub fn press(event: KeyEvent) {
  // The page shows these keys as capitals, so people type them that way too.
  request = @listener.press(KeyEvent { ..event, shift: false }, commands) else return
  if request is :call_out(_) and event.repeat { return }
  play.carry_out(request)
}
