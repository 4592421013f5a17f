import random
import ./street { calls, street }

const bats_and_hats = "BATS\nHATS".chars.list()

test "the order of the walkouts matters" {
  expect restores(street("BUTS\nHOTS", "AAE"), calls("UO"), bats_and_hats)
  expect not restores(street("BUTS\nHOTS", "AOA"), calls("UO"), bats_and_hats)
  expect restores(street("BUTS\nHOTS", "AOA"), calls("OUO"), bats_and_hats)
}

test "a way that calls a vowel that's on no sign isn't legal" {
  expect not restores(street("BUTS\nHOTS", "AAE"), calls("UIO"), bats_and_hats)
}

test "the shortest way is found, but only within the budget" {
  expect shortest_within_par(street("BUTS\nHOTS", "AOA"), bats_and_hats, 3) == calls("OUO")
  expect shortest_within_par(street("BUTS\nHOTS", "AOA"), bats_and_hats, 2) is none
  expect shortest_within_par(street("BATS\nHATS", "AOA"), bats_and_hats, 0) == calls("")
}

test "a street with too few of a vowel can't be restored" {
  expect shortest_within_par(street("BUTS\nHOTS", "AO"), bats_and_hats, 8) is none
}

// Every street that walkouts lead to, nearest first, with no shortcuts but visiting each once.
fn model_shortest_way(start: Street, goal: [Char]) -> List<Vowel>? {
  var ways = Map<Street, List<Vowel>>(), at = 0
  ways[start] = []
  while at < ways.size {
    (here, way) = (copy ways.key_at(at), copy ways.value_at(at))
    if here.letters == goal { return way }
    for vowel in vowels {
      if here.can_call(vowel) { _ = ways.get_or_insert(here.after(vowel), way + [vowel]) }
    }

    at += 1
  }

  none
}

// Six vowels on a sign, three pickets, and a wording that has six of those nine in another order.
fn small_street(picks: [u8], seed: Int) -> (Street, List<Char>) {
  var everyone: List<Vowel> = picks.map(pick => vowels[pick % 5]), rng = random.new(seed)
  start = Street { letters: everyone[..6].map(vowel => Char(vowel)), pickets: everyone[6..] }
  rng.shuffle(edit everyone)
  (start, everyone[..6].map(vowel => Char(vowel)))
}

test "remembering dead ends changes no answer" (picks: [u8; 9], seed: u16) {
  set_time_limit(120s)
  (start, goal) = small_street(picks, seed)
  way = model_shortest_way(start, goal)
  expect shortest_within_par(start, goal, way?.size else 12) == way
}

test "a way of fourteen walkouts is found, and none of thirteen" {
  (mess, goal) = (street("PASTE\nCHIOSE\nRED WENA\nSEOP", "OOU"), "PASTA\nCHEESE\nRED WINE\nSOUP")
  expect shortest_within_par(mess, goal.chars.list(), 14)?.size == 14
  expect shortest_within_par(mess, goal.chars.list(), 13) is none
}

test "a search finds the shortest way, and calls a street wrecked just when there's none" (
  picks: [u8; 9],
  seed: u16,
) {
  set_time_limit(120s)
  (start, goal) = small_street(picks, seed)
  match model_shortest_way(start, goal) {
    some(way) => expect shortest_within_effort(start, goal) == way
    none => expect shortest_within_effort(start, goal) fails :wrecked
  }
}

test "a street is wrecked if it has too few of a vowel, no pickets, or no way back" {
  expect shortest_within_effort(street("BUTS\nHOTS", "AO"), bats_and_hats) fails :wrecked
  expect shortest_within_effort(street("BUTS\nHOTS", ""), bats_and_hats) fails :wrecked
  expect shortest_within_effort(street("AAE", "E"), "EAA".chars.list()) fails :wrecked
}
