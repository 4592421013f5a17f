// A player's own game on a street, and the text that it's kept as.
import crc
import json { Json }
import ./game { Game, Stars, stars }
import ./puzzle { Puzzle }
import ./spelling { only_vowels, spell }
import ./street { Vowel }

pub data Attempt { game: Game, had_hint: Bool = false, tally: Tally = Tally {} }

// How many there have ever been on the street. Neither Undo nor Start over takes one away, so a tab
// can tell what happened while it was asleep. The counts wrap because the checksum doesn't cover
// them: a damaged one may be the largest u32, and the next move mustn't panic.
pub data Tally { walkouts: u32 = 0, hints: u32 = 0 }
Tally is Json

// Returns false, and changes nothing, if the walkout isn't allowed.
pub fn Attempt.call(edit self, vowel: Vowel) -> Bool {
  claim result == (old @game).can_call(vowel) and @had_hint == old @had_hint
  claim if result { @game.calls == old @game.calls + [vowel] } else { identical(self, old self) }

  // A walkout ends the chance to undo a Start over, and clearing that walkout doesn't revive it.
  claim every cleared: Attempt {
    if result and (old self).bringing_back(cleared) is not none {
      @bringing_back(cleared) is none and @started_over().bringing_back(cleared) is none
    }
  }

  if not @game.call(vowel) { return false }
  @tally.walkouts +%= 1
  true
}

pub fn Attempt.hinted(self) -> Attempt {
  claim result.had_hint and result.game == @game

  Attempt { ..self, had_hint: true, tally: Tally { ..@tally, hints: @tally.hints +% 1 } }
}

// What the game earns if it's won.
pub fn Attempt.stars(self) -> Stars { stars(@game.calls.size, @game.puzzle.par(), @had_hint) }

pub fn Attempt.started_over(self) -> Attempt { Attempt { game: Game(@game.puzzle), tally: @tally } }

// The game that Start over `cleared`, with the cost of any hint taken before or since. Returns none
// if there has been a walkout since.
pub fn Attempt.bringing_back(self, cleared: Attempt) -> Attempt? {
  // It never replaces a walkout, and never lets off a hint.
  claim if result is some(back) {
    @game.calls.is_empty()
      and back.game == cleared.game
      and (if @had_hint or cleared.had_hint { back.had_hint })
  }

  if not @game.calls.is_empty() or @tally.walkouts != cleared.tally.walkouts { return none }
  had_hint = cleared.had_hint or @had_hint or @tally.hints != cleared.tally.hints
  Attempt { game: cleared.game, had_hint, tally: @tally }
}

// The walkouts are all that's kept of the street, and they're played again when it's opened.
// `check` shows damage without that, for a list of streets that would be slow to draw up.
// It leaves out the tally, which older records don't have.
data Record { calls: Text, had_hint: Bool, is_won: Bool, check: u32, tally: Tally = Tally {} }
Record is Json { is_saved = true }

fn checksum(calls: Str, had_hint: Bool, is_won: Bool) -> u32 {
  crc.crc32(0, "{calls} {had_hint} {is_won}")
}

fn Record.read(text: Str) -> Record? {
  record = try json.try_decode<Record>(text)
  if record.check == checksum(record.calls, record.had_hint, record.is_won) { record } else { none }
}

pub fn Attempt.written(self) -> Text {
  (calls, is_won) = (spell(@game.calls), @game.is_won())
  check = checksum(calls, @had_hint, is_won)
  json.encode(Record { calls, had_hint: @had_hint, is_won, check, tally: @tally })
}

// Starts afresh if the text is damaged, or if its walkouts aren't legal on this street.
pub fn Attempt.resumed(puzzle: Puzzle, text: Str) -> Attempt {
  claim result.game.puzzle == puzzle

  if Record.read(text) is some(record)
      and only_vowels(record.calls) is some(calls)
      and Game.replayed(puzzle, calls) is some(game) {
    Attempt { game, had_hint: record.had_hint, tally: record.tally }
  } else {
    Attempt { game: Game(puzzle) }
  }
}

// The number of walkouts if the text is undamaged and its game is in progress, and otherwise 0.
pub fn walkouts_at_a_glance(text: Str) -> Int {
  if Record.read(text) is some(record) and not record.is_won { record.calls.size } else { 0 }
}

// A resumed game is exactly the one that was left, with its history and its hint.
pub proof fn resumes_as_it_was_left(left: Attempt) {
  claim Attempt.resumed(left.game.puzzle, left.written()) == left
}

// Undo brings back exactly the game that was cleared, after one Start over or a second.
pub proof fn start_over_is_undone(had: Attempt) {
  claim had.started_over().bringing_back(had) == had
  claim had.started_over().started_over() == had.started_over()
}

// A hint that's taken meanwhile is charged, even if a second Start over has forgotten it.
pub proof fn hint_since_is_charged(had: Attempt) {
  claim had.started_over().hinted().started_over().bringing_back(had) is some(back)
    and back.game == had.game
    and back.had_hint
}
