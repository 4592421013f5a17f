// A player's own game on a street, and the text that it's kept as.
import crc
import json { Json }
import ./game { Game }
import ./puzzle { Puzzle }
import ./wording { only_vowels, spell }

pub data Attempt { game: Game, had_hint: Bool = false }

// The walkouts are all that's kept of the street, and they're played again when it's opened.
// `check` shows damage without that, for a list of streets that would be slow to draw up.
data Record { calls: Text, had_hint: Bool, is_won: Bool, check: u32 }
Record is Json { is_saved = true }

fn checksum(calls: Str, had_hint: Bool, is_won: Bool) -> u32 {
  crc.crc32(0, "{calls} {had_hint} {is_won}")
}

fn Record.read(text: Str) -> Record? {
  record = try json.try_decode<Record>(text)
  if record.check == checksum(record.calls, record.had_hint, record.is_won) { record } else { none }
}

pub fn Attempt.written(self) -> Text {
  (calls, is_won) = (spell(@game.calls), @game.is_won())
  check = checksum(calls, @had_hint, is_won)
  json.encode(Record { calls, had_hint: @had_hint, is_won, check })
}

// Starts afresh if the text is damaged, or if its walkouts aren't legal on this street.
pub fn Attempt.resumed(puzzle: Puzzle, text: Str) -> Attempt {
  claim result.game.puzzle == puzzle

  if Record.read(text) is some(record)
      and only_vowels(record.calls) is some(calls)
      and Game.replayed(puzzle, calls) is some(game) {
    Attempt { game, had_hint: record.had_hint }
  } else {
    Attempt { game: Game(puzzle) }
  }
}

// The number of walkouts if the text is undamaged and its game is in progress, and otherwise 0.
pub fn walkouts_at_a_glance(text: Str) -> Int {
  if Record.read(text) is some(record) and not record.is_won { record.calls.size } else { 0 }
}

// A resumed game is exactly the one that was left, with its history and its hint.
pub proof fn resumes_as_it_was_left(left: Attempt) {
  claim Attempt.resumed(left.game.puzzle, left.written()) == left
}
