import ./street { calls, street }

// BUTS and HOTS, which take three walkouts to become BATS and HATS.
pub fn sample_puzzle() -> Puzzle {
  check("BUTS\nHOTS", "AOA") else panic("the sample can be restored")
}

fn check(signs: Str, pickets: Str) -> Puzzle? {
  Puzzle.within_par(street(signs, pickets), "BATS\nHATS".chars.list(), 6)
}

expect sample_puzzle().solution == calls("OUO")

test "a street isn't offered if it can't be restored, or needn't be" {
  expect check("BUTS\nHOTS", "AO") is none
  expect check("CUTS\nHOTS", "AOA") is none
  expect check("BUTS", "AOA") is none
  expect check("BUTS\nHOTS", "") is none
  expect check("BATS\nHATS", "AOA") is none
}
