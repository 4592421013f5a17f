import ./puzzle { sample_puzzle }
import ./street { calls, street }
import ./town

const town_puzzles = town.streets.map(entry => entry.puzzle())

fn played(walkouts: Str) -> Game {
  var game = Game(sample_puzzle())
  for vowel in calls(walkouts) { expect game.call(vowel) }
  game
}

test "no walkout follows a win, and an absent vowel can't be called" {
  var won = played("OUO"), fresh = played("")
  expect won.is_won() and not won.call('A')
  expect not fresh.is_won() and not fresh.call('A')
}

test "undoing puts back the signs and the line, until there's nothing to undo" {
  var game = played("OU")
  expect game.undo() == 'U' and game.street() == street("BUTS\nHATS", "OAO")
  expect game.undo() == 'O' and game.street() == street("BUTS\nHOTS", "AOA")
  expect game.undo() is none
}

test "a walkout and then Undo leave the whole game as it was, even if the walkout won" {
  before = played(each("", "O", "OU", "UAO"))
  for vowel in calls("AEIOU").filter(vowel => before.can_call(vowel)) {
    var game = copy before
    expect game.call(vowel)
    expect game.undo() == vowel
    expect game == before
  }
}

test "advice to go back keeps the walkouts that were right" {
  var game = Game(town_puzzles[11])
  expect game.puzzle.solution[..3] == calls("AIO")
  for vowel in calls("AIUE") { expect game.call(vowel) }
  expect game.advice() == :take_back(2)
}

test "following the advice wins on every street in town, whatever was played before" (
  good_moves: u8,
  blunders: List<u8>,
) {
  for puzzle in town_puzzles {
    var game = Game(puzzle)
    for vowel in puzzle.solution[..good_moves % puzzle.par()] { expect game.call(vowel) }
    for blunder in blunders { _ = game.call(calls("AEIOU")[blunder % 5]) }
    if game.advice() is some(:take_back(walkouts)) {
      for _ in 0..walkouts { expect game.undo() is not none }
      expect game.calls.size >= good_moves % puzzle.par()
      expect game.advice() is some(:go_on(way)) and game.calls.size + way.size == puzzle.par()
    }

    if game.advice() is some(:go_on(way)) {
      for vowel in way { expect game.call(vowel) }
    }

    expect game.is_won() and game.advice() is none
  }
}

expect [4, 5, 6, 7].map(walkouts => stars(walkouts, 4, false)) == [3, 2, 2, 1]
expect stars(4, 4, true) == 2
