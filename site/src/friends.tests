import test_tabs { css, open_blank_tab, open_tab }
import ./challenge { largest_challenge }
import ./reading { listed_in_progress, names_from_friends, signs, stars_from_friends, trail }
import ./samples {
  address_of, friend_address, hardest_mess, numbered_street, secret_code, secret_street,
}
import ./steps { call_out, type_keys }

with test_tabs

test "a friend's street is listed once, by its garbled signs, and earns stars outside the town's" {
  tab = open_tab("/")
  expect names_from_friends(tab) == []
  tab.visit(secret_street)
  call_out(tab, "I")
  tab.click("Streets")
  expect listed_in_progress(tab) == ["CIKE · TEO: In progress, 1 walkout"]
  expect not tab.has_text(css("#friends"), "TEA") and not tab.has_text(css("#friends"), "CAKE")

  again = open_tab(secret_street)
  expect (names_from_friends(again), signs(again)) == (["CIKE · TEO"], "CAKE/TEO")
  call_out(again, "O")
  again.click("Streets")
  expect again.count(css("#friends .earned")) == 3 and listed_in_progress(again) == []
  expect again.texts(css("#total")) == ["You have 0 of the town’s 36 stars."]
}

test "two links are one street just when their wording, signs, pickets and secrecy agree" {
  tab = open_tab(secret_street)
  tab.press("i")
  for spelling in [secret_street + "=", friend_address("CAKE\nTEA|I E-EO|AxA|secret")] {
    tab.visit(spelling)
    expect trail(tab) == "I" and names_from_friends(tab).size == 1
  }

  others = [
    "CAKE\nTEA|IEEO|AA|open", "CAKE\nTEA|IEEO|AAU|secret", "CAKE\nTEA|OEEI|AA|secret",
    "CAKE\nTEO|IEEO|AA|secret",
  ]
  for other in others {
    tab.visit(friend_address(other))
    expect trail(tab) == ""
  }

  expect names_from_friends(tab).size == 5
}

test "the 30 streets opened most recently are listed, and one that's pushed off loses everything" {
  set_time_limit(120s)
  tab = open_tab(numbered_street(1))
  tab.press("o")
  tab.visit(secret_street)
  type_keys(tab, "io")
  for number in 1..=29 { tab.visit(numbered_street(number)) }
  expect names_from_friends(tab) == List.filled_by(29, n => "HOT {29 - n}") + ["CIKE · TEO"]
  expect stars_from_friends(tab) == 6

  tab.visit(numbered_street(30))
  expect names_from_friends(tab) == List.filled_by(30, n => "HOT {30 - n}")
  expect stars_from_friends(tab) == 3
  tab.visit(secret_street)
  expect (signs(tab), stars_from_friends(tab)) == ("CIKE/TEO", 0)
}

test "any street but the one I'm on can be removed, and loses its game and its stars" {
  tab = open_tab(numbered_street(1))
  tab.press("o")
  tab.visit(secret_street)
  type_keys(tab, "ioz")
  tab.visit(numbered_street(1))
  tab.click("Streets")
  expect tab.count(css("#friends button")) == 1
  tab.press_in("Remove CIKE · TEO", "enter")
  expect tab.texts(css("#friends strong")) == ["HOT 1"] and tab.is_focused(css("#friends"))
  expect not tab.stored_keys(:local).any(key => key.contains("Q0FLRQ"))

  later = open_tab("/")
  expect later.address() == "/#street-1"
  later.visit(secret_street)
  expect (signs(later), stars_from_friends(later)) == ("CIKE/TEO", 3)
}

test "damage to the list costs no street its game or its stars" {
  tab = open_tab(numbered_street(1))
  tab.visit(secret_street)
  type_keys(tab, "io")
  tab.visit(numbered_street(2))
  key = "vowels-walk-out/friend/{secret_code}"
  tab.store(:local, key, each("", "9223372036854775807"))
  tab.store(:local, "vowels-walk-out/friend/nonsense", "7")
  tab.visit(numbered_street(3))
  expect names_from_friends(tab) == ["HOT 3", "HOT 2", "HOT 1", "CIKE · TEO"]
  expect stars_from_friends(tab) == 3
}

test "a street is listed with its par, even if that wasn't kept or is damaged" {
  set_time_limit(120s)
  tab = open_tab(friend_address(hardest_mess))
  tab.visit(secret_street)
  key = "vowels-walk-out/par/{secret_code}"
  expect tab.stored(:local, key) == "2"
  tab.store(:local, key, each<Text?>(none, "", "-1"))
  tab.click("Streets")
  expect tab.texts(css("#friends small")) == ["Par 2, and the wording is a secret", "Par 14"]
}

test "friends' streets are listed until a reload, if the browser won't store anything" {
  tab = open_blank_tab()
  tab.set_storage_full(true)
  tab.visit(secret_street)
  tab.visit(numbered_street(1))
  expect names_from_friends(tab) == ["HOT 1", "CIKE · TEO"]
}

test "the longest signs, and their Remove buttons, fit across a small phone" {
  tab = open_tab(address_of(largest_challenge()))
  tab.visit(friend_address("A{"W".repeat(19)}|O|A|secret"))
  tab.visit("/#street-1")
  tab.resize(320, 640)
  tab.click("Streets")
  expect tab.count(css("#friends button")) == 2 and not tab.overflows_horizontally(css("dialog"))
}
