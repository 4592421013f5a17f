// The keyboard shortcuts.
import widgets/shortcuts { Command, Listener }
import ./play
import ./street { Vowel, vowels }

pub type Shortcut = call_out(Vowel) | undo | start_over | hint

pub const commands: List<Command<Shortcut>> = [
  Command { id: :call_out('A'), label: "Call out A", keys: "a" },
  Command { id: :call_out('E'), label: "Call out E", keys: "e" },
  Command { id: :call_out('I'), label: "Call out I", keys: "i" },
  Command { id: :call_out('O'), label: "Call out O", keys: "o" },
  Command { id: :call_out('U'), label: "Call out U", keys: "u" },
  Command { id: :undo, label: "Undo", keys: "z" },
  Command { id: :start_over, label: "Start over", keys: "r" },
  Command { id: :hint, label: "Hint", keys: "h" },
]

var listener = Listener()

pub fn press(event: KeyEvent) {
  // The page shows these keys as capitals, so people type them that way too.
  shortcut = @listener.press(KeyEvent { ..event, shift: false }, commands) else return
  match shortcut {
    :call_out(vowel) => if not event.repeat { play.call_out(vowel) }
    :undo => play.undo()
    :start_over => play.start_over()
    :hint => play.ask_for_hint()
  }
}
