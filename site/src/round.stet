// A puzzle, with where it came from and the words that go round it.
import random { Rng }
import time { Date }
import ./challenge { Challenge }
import ./puzzle { Puzzle }
import ./scrambler { scramble }
import ./spelling { letters_of, text_of }
import ./town
import ./wording { max_signs }

const daily_par = 5

// Markets before this day keep their rude words, since a market that's been played never changes.
const first_polite_day = Date { year: 2027, month: 2, day: 1 }
const rude_words: List<Text> = ["DICKS", "SUCKS"]

// The town's streets are numbered from 1. A friend's street has the code that the form would give
// it, however its link was spelled.
pub type Venue = town(number: Int) | daily(Date) | friend(code: Text)

pub data Round { venue: Venue, title: Text, tip: Text, puzzle: Puzzle, is_secret: Bool = false }

pub fn town_round(number: Int) -> Round {
  street = town.streets[number - 1]
  Round {
    venue: :town(number),
    title: "{number}. {street.name}",
    tip: street.tip,
    puzzle: street.puzzle(),
  }
}

// The date picks some of the town's shops and their scramble, so everyone gets the same street.
fn daily_round(date: Date) -> Round? {
  claim if date >= (Date { year: 2027, month: 2, day: 1 }) and result is some(round) {
    not text_of(round.puzzle.start.letters).contains("DICKS")
      and not text_of(round.puzzle.start.letters).contains("SUCKS")
  }

  var rng = random.new(date.day_number())
  var puzzle = try draw_market(date, edit rng)
  if date >= first_polite_day and opens_rudely(puzzle) {
    while opens_rudely(puzzle) or puzzle.par() < daily_par {
      puzzle = try draw_market(date, edit rng)
    }
  }

  tip = "The market has a new dispute every day, and it’s the same one for everybody."
  Round { venue: :daily(date), title: "Market, {date}", tip, puzzle }
}

fn draw_market(date: Date, edit rng: Rng) -> Puzzle? {
  shops = town.streets.flat_map(street => street.goal.split('/').list().map(sign => "{sign}"))
  scramble(letters_of(rng.sample(Set.of(shops).keys(), max_signs)), daily_par, date.day_number())
}

fn opens_rudely(puzzle: Puzzle) -> Bool {
  rude_words.any(word => text_of(puzzle.start.letters).contains(word))
}

fn friend_round(challenge: Challenge) -> Round {
  opening = if challenge.is_secret { "These signs hide a message." } else { "Mend the signs!" }
  tip = "{opening} Call a vowel out on strike: every copy joins the back of the picket line, and the front pickets take their places."
  Round {
    venue: :friend(challenge.code()),
    title: "A friend’s street",
    tip,
    puzzle: challenge.puzzle,
    is_secret: challenge.is_secret,
  }
}

// What follows the # in the venue's address. Only this writes one, and only `venue_at` reads one.
pub fn Venue.fragment(self) -> Text {
  match self {
    :town(number) => "street-{number}"
    :daily(date) => "day-{date}"
    :friend(code) => "friend-{code}"
  }
}

// This neither draws a market nor solves a friend's street, so it's quick, but it leaves a friend's
// code unchecked and as it was spelled.
pub fn venue_at(fragment: Str) -> Venue? {
  if fragment.strip_prefix("day-") is some(date) { return :daily(try Date.parse(date)) }
  if fragment.strip_prefix("friend-") is some(code) { return :friend(code) }
  town_venue(try (try fragment.strip_prefix("street-")).to_int())
}

fn town_venue(number: Int) -> Venue? {
  if 1 <= number <= town.streets.size { :town(number) } else { none }
}

pub fn round_at(fragment: Str) -> Round? {
  match try venue_at(fragment) {
    :town(number) => town_round(number)
    :daily(date) => daily_round(date)
    :friend(code) => friend_round(try Challenge.from_code(code))
  }
}

pub fn Round.next_street(self) -> Venue? {
  if @venue is :town(number) { town_venue(number + 1) } else { none }
}
