import ./game { Game }
import ./samples { long_win, result_by_hand }
import ./street { calls }

test "a result that has been sent keeps working, but not if it's cut short" {
  fragment = "result-street-2.T0FF"
  link = link_at(fragment) else panic("it was refused")
  expect link.round.venue == :town(2) and link.friends_win?.game.calls == calls("OAE")
  for length in 0..fragment.size { expect link_at(fragment[..length]) is none }
}

test "a result is refused unless its walkouts are all legal, and end on the win" {
  expect link_at(result_by_hand("street-2", "OAE")) is not none
  expect link_at(result_by_hand("street-2", each("OA", "UOAE", "OAEO", "", "OXAE", "oae"))) is none
}

test "a result is refused unless it names one street" {
  street = each("street-13", "street-3", "", "result-street-2.T0FF", "day-2027-02-30")
  expect link_at(result_by_hand(street, "OAE")) is none
}

test "a result may have 99 walkouts, but not 100" {
  (longest, too_long) = (long_win(31, "OAUAOU"), long_win(32, "OAUO"))
  expect (longest.size, too_long.size) == (99, 100)
  round = round_at("street-1") else panic("it's in town")
  for walkouts in [longest, too_long] {
    game = Game.replayed(round.puzzle, calls(walkouts)) else panic("they're legal")
    expect game.is_won()
    expect (Win.checked(game) is not none) == (walkouts == longest)
    expect (link_at(result_by_hand("street-1", walkouts)) is not none) == (walkouts == longest)
  }
}

test "a win on any kind of street opens as it was sent, however the street's link was spelled" {
  street = each("street-+12", "day-2027-03-24", "friend-Q0FLRQpURUF8SUVFT3xBQXxzZWNyZXQ=")
  round = round_at(street) else panic("it was refused")
  game = Game.replayed(round.puzzle, round.puzzle.solution) else panic("they're legal")
  sent = Win.checked(game) else panic("it's won")
  expect link_at(result_fragment(round.venue.fragment(), sent)) == Link { round, friends_win: sent }
}
