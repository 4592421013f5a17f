// A puzzle, with where it came from and the words that go round it.
import ./puzzle { Puzzle }
import ./town

// The town's streets are numbered from 1.
pub type Venue = town(number: Int) | friend

pub data Round { venue: Venue, title: Text, tip: Text, puzzle: Puzzle, is_secret: Bool = false }

pub fn town_round(number: Int) -> Round {
  street = town.streets[number - 1]
  Round {
    venue: :town(number),
    title: "{number}. {street.name}",
    tip: street.tip,
    puzzle: street.puzzle(),
  }
}

// What follows the # in the venue's address. A friend's street has its whole puzzle there instead.
pub fn Venue.fragment(self) -> Text? {
  match self {
    :town(number) => "street-{number}"
    :friend => none
  }
}

pub fn round_at(fragment: Str) -> Round? {
  number = try (try fragment.strip_prefix("street-")).to_int()
  if 1 <= number <= town.streets.size { town_round(number) } else { none }
}

pub fn Round.next_street(self) -> Int? {
  if @venue is :town(number) and number < town.streets.size { number + 1 } else { none }
}
