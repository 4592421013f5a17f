import test_tabs { css, open_blank_tab, open_tab, wait }
import ./reading { pickets, signs, trail }
import ./steps { call_out, type_keys }

with test_tabs

test "each street keeps its game, and Undo works back to the start" {
  tab = open_tab("/#street-4")
  call_out(tab, "AI")
  tab.visit("/#street-1")
  call_out(tab, "O")
  tab.visit("/")
  expect (tab.address(), signs(tab), pickets(tab)) == ("/#street-1", "BUTS/HATS", "AO")

  // There's no wait, so a march that was replayed would be caught at its start.
  tab.visit("/#street-4")
  tab.reload()
  expect (signs(tab), pickets(tab)) == ("BENS/CHOPS/NUTS/TOE", "UAI")
  for _ in 0..2 { tab.click("Undo") }
  wait(3s)
  expect (signs(tab), pickets(tab)) == ("BANS/CHOPS/NITS/TOE", "EUU")
  tab.reload()
  expect (signs(tab), trail(tab)) == ("BANS/CHOPS/NITS/TOE", "")
}

test "a market and a friend's street keep their games, and the bare address returns to them" {
  (address, vowel) = each(("/#day-2027-03-23", "A"), ("/#friend-QkFUUwpIQVRTfFVPfEFPQXxvcGVu", "O"))
  tab = open_tab(address)
  call_out(tab, vowel)
  left = (address, signs(tab), pickets(tab), vowel)
  tab.visit("/#street-3")
  tab.close()
  later = open_tab("/")
  expect (later.address(), signs(later), pickets(later), trail(later)) == left
}

test "if the browser won't store anything, the page says so once, and still plays" {
  tab = open_blank_tab()
  tab.set_storage_full(true)
  tab.visit("/#street-2")
  type_keys(tab, "oa")
  expect tab.count(css(".toast"), showing: "isn’t keeping your games") == 1
  tab.visit("/#street-1")
  tab.visit("/#street-2")
  tab.press("e")
  wait(3s)
  expect (trail(tab), tab.name_of(css(".result .stars"))) == ("OAE", "3 of 3 stars")
}

test "a game that couldn't be stored doesn't come back as an older one" {
  tab = open_tab("/#street-2")
  tab.press("o")
  tab.set_storage_full(true)
  tab.press("a")
  tab.reload()
  expect trail(tab) == ""
}
