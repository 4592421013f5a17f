// A won game that can be sent to a friend, and the code that carries its walkouts.
import codec
import ./game { Game }
import ./puzzle { Puzzle }
import ./spelling { only_vowels, spell }
import ./street { Vowel }

pub const max_shared_walkouts = 99

// Only this file can build one, so nothing else can be shared or watched.
pub type Win { pub readonly game: Game }
  claim @game.is_won() and @game.calls.size <= 99

pub fn Win.checked(game: Game) -> Win? {
  claim (result is not none) == (game.is_won() and game.calls.size <= 99)
  claim if result is some(win) { win.game == game }

  if game.is_won() and game.calls.size <= max_shared_walkouts { Win { game } } else { none }
}

// The base64 only keeps the address from giving the walkouts away.
pub fn Win.code(self) -> Text { codec.base64_url(spell(@game.calls)) }

// Anyone can write a code, so its walkouts are played again before they're believed.
pub fn Win.from_code(puzzle: Puzzle, code: Str) -> Win? {
  claim if result is some(win) { win.game.puzzle == puzzle }
  claim never panics

  bytes = try codec.from_base64(code)
  calls = try only_vowels(try bytes.utf8())
  if calls.size > max_shared_walkouts { return none }
  Win.checked(try Game.replayed(puzzle, calls))
}

pub proof fn every_win_reads_back(sent: Win) {
  claim Win.from_code(sent.game.puzzle, sent.code()) == sent
}

// A friend's win, as far as it has been watched.
pub type Replay { pub readonly win: Win, turn: Size }
  claim @turn <= @win.game.calls.size
  claim every method { @win == old @win }

pub fn Replay.new(win: Win) -> Replay {
  claim result.win == win and result.game().calls.is_empty()

  Replay { win, turn: 0 }
}

pub fn Replay.game(self) -> Game {
  // It shows the start of the game that was sent, and is won just when it has shown all of that.
  claim result.puzzle == @win.game.puzzle and result.calls == @win.game.calls[..@turn]
  claim result.is_won() == (result == @win.game)

  @win.game.rewound_to(@turn)
}

// Shows one more walkout and returns its vowel, unless the game is over.
pub fn Replay.advance(edit self) -> Vowel? {
  claim match result {
    some(vowel) => @game().calls == (old self).game().calls + [vowel]
    none => @game() == @win.game and identical(self, old self)
  }

  vowel = try @win.game.calls.get(@turn)
  @turn += 1
  vowel
}
