import ./puzzle { sample_puzzle }
import ./street { calls, street }

fn played(walkouts: Str) -> Game {
  var game = Game(sample_puzzle())
  for vowel in calls(walkouts) { expect game.call(vowel) }
  game
}

test "no walkout follows a win, and an absent vowel can't be called" {
  var won = played("OUO"), fresh = played("")
  expect won.is_won() and not won.call('A')
  expect not fresh.is_won() and not fresh.call('A')
}

test "undoing puts back the signs and the line, until there's nothing to undo" {
  var game = played("OU")
  expect game.undo() == 'U' and game.street() == street("BUTS\nHATS", "OAO")
  expect game.undo() == 'O' and game.street() == street("BUTS\nHOTS", "AOA")
  expect game.undo() is none
}

test "a walkout and then Undo leave the whole game as it was, even if the walkout won" {
  before = played(each("", "O", "OU", "UAO"))
  for vowel in calls("AEIOU").filter(vowel => before.can_call(vowel)) {
    var game = copy before
    expect game.call(vowel)
    expect game.undo() == vowel
    expect game == before
  }
}

test "following the advice wins, whatever was played before" (blunders: List<u8>) {
  start = street("BEAKS STUMPS DRAMS POTS", "AIO")
  puzzle = Puzzle.checked(start, "BOOKS STAMPS DRUMS PETS".chars.list(), 5) else panic("par is 5")
  var game = Game(puzzle)
  for blunder in blunders { _ = game.call(calls("AEIOU")[blunder % 5]) }
  if game.advice() is :take_back(walkouts) {
    for _ in 0..walkouts { expect game.undo() is not none }
  }

  :go_on(way) = game.advice() else panic("going back once is enough")
  for vowel in way { expect game.call(vowel) }
  expect game.is_won()
}

expect [4, 5, 6, 7].map(walkouts => stars(walkouts, 4, false)) == [3, 2, 2, 1]
expect stars(4, 4, true) == 2
