import test_tabs { css, open_blank_tab, open_tab, wait }
import ./reading { pickets, signs, trail }
import ./steps { call_out, type_keys }

with test_tabs

test "each street keeps its game, and Undo works back to the start" {
  tab = open_tab("/#street-4")
  call_out(tab, "AI")
  tab.visit("/#street-1")
  call_out(tab, "O")
  tab.visit("/")
  expect (tab.address(), signs(tab), pickets(tab)) == ("/#street-1", "BUTS/HATS", "AO")

  // There's no wait, so a march that was replayed would be caught at its start.
  tab.visit("/#street-4")
  tab.reload()
  expect (signs(tab), pickets(tab)) == ("BENS/CHOPS/NUTS/TOE", "UAI")
  for _ in 0..2 { tab.click("Undo") }
  wait(3s)
  expect (signs(tab), pickets(tab)) == ("BANS/CHOPS/NITS/TOE", "EUU")
  tab.reload()
  expect (signs(tab), trail(tab)) == ("BANS/CHOPS/NITS/TOE", "")
}

test "a market and a friend's street keep their games, and the bare address returns to them" {
  (address, vowel) = each(("/#day-2027-03-23", "A"), ("/#friend-QkFUUwpIQVRTfFVPfEFPQXxvcGVu", "O"))
  tab = open_tab(address)
  call_out(tab, vowel)
  left = (address, signs(tab), pickets(tab), vowel)
  tab.visit("/#street-3")
  tab.close()
  later = open_tab("/")
  expect (later.address(), signs(later), pickets(later), trail(later)) == left
}

test "the bare address passes over every game in progress but the last that was moved in" {
  tab = open_tab("/#street-4")
  tab.press("a")
  tab.visit("/#street-2")
  type_keys(tab, each("oae", "oz", "or"))
  expect open_tab("/").address() == "/#street-1"
}

test "a link that can't be opened doesn't lead to the game in progress" {
  open_tab("/#street-4").press("a")
  expect open_tab("/#nonsense").address() == "/#street-1"
}

test "a hint's cost is kept but not its words, and Start over forgets it but not the best stars" {
  tab = open_tab("/#street-1")
  tab.click("Hint")
  tab.reload()
  expect tab.has_text(css(".notice"), "Mend the signs!") and tab.count(css(".suggested")) == 0
  call_out(tab, "OU")
  expect tab.name_of(css(".result .stars")) == "2 of 3 stars"
  tab.reload()
  expect (signs(tab), tab.name_of(css(".result .stars"))) == ("BATS/HATS", "2 of 3 stars")

  tab.click("Start over")
  tab.reload()
  call_out(tab, "OU")
  expect tab.name_of(css(".result .stars")) == "3 of 3 stars"
  tab.click("Start over")
  call_out(tab, "OAUO")
  expect tab.name_of(css(".result .stars")) == "2 of 3 stars"
  tab.click("Streets")
  expect tab.count(css("a[href='#street-1'] .earned")) == 3
}

test "Start over can be pressed to forget a hint before any walkout" {
  tab = open_tab("/#street-1")
  tab.click("Hint")
  tab.reload()
  tab.click("Start over")
  expect tab.is_disabled("Start over")
  call_out(tab, "OU")
  expect tab.name_of(css(".result .stars")) == "3 of 3 stars"
}

test "stars that were won before games were kept stay" {
  tab = open_blank_tab()
  tab.store(:local, "vowels-walk-out", `{"stars":{"street-1":3,"street-3":2}}`)
  tab.visit("/")
  expect tab.address() == "/#street-2"
  call_out(tab, "OAE")
  tab.click("Streets")
  expect tab.texts(css("#total")) == ["You have 8 of the town’s 36 stars."]
}

test "if the browser won't store anything, the page says so once, and still plays" {
  tab = open_blank_tab()
  tab.set_storage_full(true)
  tab.visit("/#street-2")
  type_keys(tab, "oa")
  expect tab.count(css(".toast"), showing: "isn’t keeping your games") == 1
  tab.visit("/#street-1")
  tab.visit("/#street-2")
  tab.press("e")
  wait(3s)
  expect (trail(tab), tab.name_of(css(".result .stars"))) == ("OAE", "3 of 3 stars")
}

test "a game that couldn't be stored doesn't come back as an older one" {
  tab = open_tab("/#street-2")
  tab.press("o")
  tab.set_storage_full(true)
  tab.press("a")
  tab.reload()
  expect trail(tab) == ""
}
