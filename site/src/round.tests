import codec
import sha256
import ./wording { signs_of }

// A date, its wording, its signs and its pickets. People have played these markets, kept their
// stars and sent their addresses. So if a change to the scrambler or the town's signs alters one,
// keep the old way for the days that have passed, and don't edit their rows.
pub const known_markets: List<(Text, Text, Text, Text)> = [
  ("0001-01-01", "BUNS/BAGS/JAM/BUTTER", "BINS/BUGS/JUM/BETTAR", "AIEI"),
  ("2026-09-30", "DUCKS/BOOTS/SOUP/BATS", "DICKS/BEATS/SUOP/BOTS", "EUEO"),
  ("2027-01-01", "SOUP/CHEESE/CHIPS/DINER", "SEEP/CHAISA/CHEPS/DONUR", "IAAEA"),
  ("2027-01-08", "STAMPS/BOATS/RUGS/JEANS", "STIMPS/BEOTS/RAGS/JIUNS", "IAAI"),
  ("2027-01-09", "JEANS/SOUP/FUN FAIR/RED WINE", "JIUNS/SUEP/FUN FOAR/RED WANI", "UE"),
  ("2027-03-23", "JEANS/CAPS/BOATS/BELLS", "JAONS/CUPS/BUETS/BULLS", "EUAA"),
  ("2027-12-31", "CLOCKS/HAIR CUT/BELLS/GEMS", "CLECKS/HIAR CET/BOLLS/GUMS", "EEEE"),
  ("2028-02-29", "CHEESE/RED WINE/LOST & FOUND/PETS", "CHOISE/RED WENU/LAST & FAAND/POTS", "EAEE"),
  ("9999-12-31", "BIRD SEED/CHEESE/DINER/GEMS", "BERD SIUD/CHEISO/DENUR/GOMS", "EUEEE"),
]

fn written_out(puzzle: Puzzle) -> List<Text> {
  [
    signs_of(puzzle.goal).join("/"),
    signs_of(puzzle.start.letters).join("/"),
    puzzle.start.pickets.map(picket => "{picket}").join(""),
  ]
}

test "a date keeps its wording, its signs and its pickets" {
  for (date, wording, signs, pickets) in known_markets {
    round = round_at("day-{date}") else panic("the day has no market")
    expect written_out(round.puzzle) == [wording, signs, pickets]
  }
}

// A small change to the scrambler may alter only a few days. This is the same promise as the
// table's.
test "every market of 2027 stays as it is" {
  set_time_limit(300s)
  first = Date.parse("2027-01-01") else panic("it's a date")
  var year = sha256.Sha256()
  for day in 0..365 {
    round = daily_round(first.plus_days(day) else panic("it's a date")) else panic("no market")
    year.add(written_out(round.puzzle).join("|") + "\n")
  }

  expect codec.hex(year.digest()[..8]) == "6f8eb3bf10c06cc0"
}

test "each day has a market of its own, at the same par" {
  set_time_limit(120s)
  first = Date.parse("2027-01-01") else panic("it's a date")
  var goals = Set<List<Char>>()
  for day in 0..60 {
    venue = Venue.daily(first.plus_days(day) else panic("it's a date"))
    round = round_at(venue.fragment() else "") else panic("the day has no market")
    expect round.venue == venue and round.puzzle.par() == 5
    expect goals.add(round.puzzle.goal)
  }
}

test "a day whose market was rude opens with another, at the same par" {
  date = each("2027-03-24", "2027-07-19")
  round = round_at("day-{date}") else panic("the day has no market")
  signs = signs_of(round.puzzle.start.letters)
  expect not signs.has("SUCKS") and not signs.has("DICKS")
  expect round.puzzle.par() == 5
}

expect round_at("day-2027-02-30") is none
