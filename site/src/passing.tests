import random
import ./challenge { largest_challenge }
import ./round { Round, known_markets, round_at }
import ./samples { friend_fragment, hardest_mess }
import ./street { calls, vowels }

fn round_of(fragment: Str) -> Round { round_at(fragment) else panic("it's a street") }

fn passed(street: Str, walkouts: Str, is_watching: Bool = false) -> Text {
  round = round_of(street)
  game = Game.replayed(round.puzzle, calls(walkouts)) else panic("they're legal")
  passed_fragment(game, round.is_secret, is_watching)
}

test "a street is passed on as an ordinary friend's link" {
  expect passed("street-2", "O") == "friend-Qk9PVFMKU09DS1MKQ0FQU3xBQUFFfE9PT3xvcGVu"
}

test "only a game in progress is passed on, and not while watching" {
  expect passed("street-1", "") fails :no_walkouts
  expect passed("street-1", "OU") fails :won
  expect passed("street-1", each("", "O", "OU"), is_watching: true) fails :watching
}

test "a game that has come back to its start is still in progress" {
  expect round_of(passed("street-1", "UAA")).puzzle == round_of("street-1").puzzle
}

test "a street isn't passed on if it's wrecked, or too tangled to check" {
  expect passed("street-3", "OO") fails :no_way(:wrecked)
  expect passed("friend-{largest_challenge().code()}", "A") fails :no_way(:too_tangled)
}

// These pars came from a separate program.
test "a mess may be harder than any street in town" {
  pars = ["A", "E", "I", "O", "U"].map(call => round_of(passed("street-12", call)).puzzle.par())
  expect pars == [8, 9, 8, 9, 10]
  expect passed("street-11", "AOUOEUEAIUEOU") == friend_fragment(hardest_mess)
}

test "a mess in town opens just as it stood, unless it's wrecked" {
  set_time_limit(120s)
  number = each(1..=12)
  var game = Game(round_of("street-{number}").puzzle), rng = random.new(number)
  for _ in 0..12 {
    if not game.call(vowels[rng.below(5)]) or game.is_won() { continue }
    fragment = passed_fragment(game, false, false) catch refusal {
      // Street 3 is the only one in town that can be wrecked.
      expect (number, refusal) == (3, Refusal.no_way(:wrecked))
      continue
    }

    opened = round_of(fragment).puzzle
    expect (opened.start, opened.goal) == (game.street(), game.puzzle.goal)
  }
}

test "a market that's one walkout along is passed on at par 4" {
  for (date, _, _, _) in known_markets {
    first = round_of("day-{date}").puzzle.solution[0]
    expect round_of(passed("day-{date}", "{first}")).puzzle.par() == 4
  }
}
