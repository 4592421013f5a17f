test "each day has a market of its own, at the same par" {
  set_time_limit(120s)
  first = Date.parse("2027-01-01") else panic("it's a date")
  var goals = Set<List<Char>>()
  for day in 0..60 {
    venue = Venue.daily(first.plus_days(day) else panic("it's a date"))
    round = round_at(venue.fragment() else "") else panic("the day has no market")
    expect round.venue == venue and round.puzzle.par() == 5
    expect goals.add(round.puzzle.goal)
  }
}

expect round_at("day-2027-02-30") is none
