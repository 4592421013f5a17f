import ./street { calls, street }

const bats_and_hats = "BATS\nHATS".chars.list()

test "the order of the walkouts matters" {
  expect restores(street("BUTS\nHOTS", "AAE"), calls("UO"), bats_and_hats)
  expect not restores(street("BUTS\nHOTS", "AOA"), calls("UO"), bats_and_hats)
  expect restores(street("BUTS\nHOTS", "AOA"), calls("OUO"), bats_and_hats)
}

test "a way that calls a vowel that's on no sign isn't legal" {
  expect not restores(street("BUTS\nHOTS", "AAE"), calls("UIO"), bats_and_hats)
}

test "the shortest way is found, but only within the budget" {
  expect shortest_way(street("BUTS\nHOTS", "AOA"), bats_and_hats, 3) == calls("OUO")
  expect shortest_way(street("BUTS\nHOTS", "AOA"), bats_and_hats, 2) is none
  expect shortest_way(street("BATS\nHATS", "AOA"), bats_and_hats, 0) == calls("")
}

test "a street with too few of a vowel can't be restored" {
  expect shortest_way(street("BUTS\nHOTS", "AO"), bats_and_hats, 8) is none
}
