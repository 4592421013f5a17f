import codec
import sha256
import ./samples { friend_fragment }
import ./spelling { signs_of }

// A date, its wording, its signs and its pickets. People have played these markets, kept their
// stars and sent their addresses. So if a change to the scrambler or the town's signs alters one,
// keep the old way for the days that have passed, and don't edit their rows.
pub const known_markets: List<(Text, Text, Text, Text)> = [
  ("0001-01-01", "BUNS/BAGS/JAM/BUTTER", "BINS/BUGS/JUM/BETTAR", "AIEI"),
  ("2026-09-30", "DUCKS/BOOTS/SOUP/BATS", "DICKS/BEATS/SUOP/BOTS", "EUEO"),
  ("2027-01-01", "SOUP/CHEESE/CHIPS/DINER", "SEEP/CHAISA/CHEPS/DONUR", "IAAEA"),
  ("2027-01-08", "STAMPS/BOATS/RUGS/JEANS", "STIMPS/BEOTS/RAGS/JIUNS", "IAAI"),
  ("2027-01-09", "JEANS/SOUP/FUN FAIR/RED WINE", "JIUNS/SUEP/FUN FOAR/RED WANI", "UE"),
  ("2027-03-23", "JEANS/CAPS/BOATS/BELLS", "JAONS/CUPS/BUETS/BULLS", "EUAA"),
  ("2027-03-24", "BOATS/DUCKS/LOST & FOUND/CLOCKS", "BIETS/DOCKS/LAST & FEOND/CLUCKS", "EOUO"),
  ("2027-05-15", "DINER/GEMS/GOLF BALLS/DRUMS", "DENIR/GOMS/GULF BULLS/DRAMS", "UUEU"),
  ("2027-05-25", "BOATS/SOUP/MAPS/CHEESE", "BIETS/SEAP/MEPS/CHIISO", "IOUA"),
  ("2027-07-19", "HAIR CUT/TEA/PETS/SOCKS", "HOOR CIT/TAE/PUTS/SACKS", "OOOE"),
  ("2027-08-20", "LOST & FOUND/STAMPS/BATS/BOATS", "LAST & FIOND/STUMPS/BOTS/BIITS", "OAIA"),
  ("2027-08-27", "BOOKS/MAPS/RUGS/GEMS", "BIEKS/MOPS/RAGS/GUMS", "OOOO"),
  ("2027-09-03", "JAM/DINER/CHIPS/CLOCKS", "JEM/DANIR/CHOPS/CLUCKS", "UUUI"),
  ("2027-09-13", "DUCKS/PETS/BOOKS/CHEESE", "DECKS/PITS/BEIKS/CHOUSO", "IIEE"),
  ("2027-12-27", "SOUP/HOT DOGS/FUN FAIR/BAGS", "SEOP/HUT DEGS/FAN FEAR/BIGS", "OEUO"),
  ("2027-12-31", "CLOCKS/HAIR CUT/BELLS/GEMS", "CLECKS/HIAR CET/BOLLS/GUMS", "EEEE"),
  ("2028-02-29", "CHEESE/RED WINE/LOST & FOUND/PETS", "CHOISE/RED WENU/LAST & FAAND/POTS", "EAEE"),
  ("9999-12-31", "BIRD SEED/CHEESE/DINER/GEMS", "BERD SIUD/CHEISO/DENUR/GOMS", "EUEEE"),
]

fn written_out(puzzle: Puzzle) -> List<Text> {
  [
    signs_of(puzzle.goal).join("/"),
    signs_of(puzzle.start.letters).join("/"),
    puzzle.start.pickets.map(picket => "{picket}").join(""),
  ]
}

test "a date keeps its wording, its signs and its pickets" {
  for (date, wording, signs, pickets) in known_markets {
    round = round_at("day-{date}") else panic("the day has no market")
    expect written_out(round.puzzle) == [wording, signs, pickets]
  }
}

// What these days would have opened with, if rude markets weren't replaced.
table withdrawn_market(date: Str) -> Str? {
  "2027-03-24" => "HOT DOGS/SOCKS/PET FOOD/CAPS|HET DOGS/SUCKS/POT FAID/COPS|OIIO"
  "2027-05-15" => "BOATS/SOUP/SOCKS/NUTS|BAOTS/SUOP/SUCKS/NETS|OEEE"
  "2027-05-25" => "DRUMS/SOCKS/CAPS/BOOTS|DROMS/SUCKS/CEPS/BAITS|IEOEO"
  "2027-07-19" => "DUCKS/BREAD/PEARS/BANK|DICKS/BRIED/PAURS/BONK|IEAA"
  "2027-08-20" => "SOCKS/BIRD SEED/HOT DOGS/BELLS|SUCKS/BARD SUOD/HET DIGS/BULLS|OEOEA"
  "2027-08-27" => "PEARS/BELLS/SOCKS/HAIR CUT|POERS/BULLS/SUCKS/HIUR CAT|UUEA"
  "2027-09-03" => "BATS/SOCKS/RUGS/JEANS|BETS/SUCKS/RIGS/JAONS|IAII"
  "2027-09-13" => "NUTS/SOCKS/PET FOOD/STAMPS|NITS/SUCKS/PIT FEAD/STOMPS|IOIO"
  "2027-12-27" => "CHEESE/BOATS/MAPS/DUCKS|CHAUSA/BIETS/MOPS/DICKS|IEE"
  else         => none
}

// A small change to the scrambler may alter only a few days. This is the same promise as the
// table's. The checksum has the nine withdrawn markets, and the table has their replacements.
test "no market of 2027 is rude, and all but the nine that were stay as they are" {
  set_time_limit(300s)
  first = Date.parse("2027-01-01") else panic("it's a date")
  var year = sha256.Sha256()
  for day in 0..365 {
    date = first.plus_days(day) else panic("it's a date")
    round = daily_round(date) else panic("no market")
    market = written_out(round.puzzle).join("|")
    expect not market.contains("DICKS") and not market.contains("SUCKS")
    expect round.puzzle.par() == 5
    year.add("{withdrawn_market("{date}") else market}\n")
  }

  expect codec.hex(year.digest()[..8]) == "6f8eb3bf10c06cc0"
}

test "each day has a market of its own, at the same par" {
  set_time_limit(120s)
  first = Date.parse("2027-01-01") else panic("it's a date")
  var goals = Set<List<Char>>()
  for day in 0..60 {
    venue = Venue.daily(first.plus_days(day) else panic("it's a date"))
    round = round_at(venue.fragment()) else panic("the day has no market")
    expect round.venue == venue and round.puzzle.par() == 5
    expect goals.add(round.puzzle.goal)
  }
}

test "a day whose market was rude opens with another, at the same par" {
  date = each("2027-03-24", "2027-07-19")
  round = round_at("day-{date}") else panic("the day has no market")
  signs = signs_of(round.puzzle.start.letters)
  expect not signs.has("SUCKS") and not signs.has("DICKS")
  expect round.puzzle.par() == 5
}

test "a friend's street may open with a rude word" {
  sent = round_at(friend_fragment("DUCKS|I|U|open")) else panic("it was refused")
  expect signs_of(sent.puzzle.start.letters) == ["DICKS"]
}

expect round_at("day-2027-02-30") is none
