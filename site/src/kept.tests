import random
import test_tabs { css, open_blank_tab, open_tab, wait }
import ./attempt { Attempt, forged }
import ./reading { pickets, signs, trail }
import ./round { town_round }
import ./samples { game_key }
import ./steps { call_out, type_keys }

with test_tabs

test "each street keeps its game, and Undo works back to the start" {
  tab = open_tab("/#street-4")
  call_out(tab, "AI")
  tab.visit("/#street-1")
  call_out(tab, "O")
  tab.visit("/")
  expect (tab.address(), signs(tab), pickets(tab)) == ("/#street-1", "BUTS/HATS", "AO")

  // There's no wait, so a march that was replayed would be caught at its start.
  tab.visit("/#street-4")
  tab.reload()
  expect (signs(tab), pickets(tab)) == ("BENS/CHOPS/NUTS/TOE", "UAI")
  for _ in 0..2 { tab.click("Undo") }
  wait(3s)
  expect (signs(tab), pickets(tab)) == ("BANS/CHOPS/NITS/TOE", "EUU")
  tab.reload()
  expect (signs(tab), trail(tab)) == ("BANS/CHOPS/NITS/TOE", "")
}

test "a market and a friend's street keep their games, and the bare address returns to them" {
  (address, vowel) = each(("/#day-2027-03-23", "A"), ("/#friend-QkFUUwpIQVRTfFVPfEFPQXxvcGVu", "O"))
  tab = open_tab(address)
  call_out(tab, vowel)
  left = (address, signs(tab), pickets(tab), vowel)
  tab.visit("/#street-3")
  tab.close()
  later = open_tab("/")
  expect (later.address(), signs(later), pickets(later), trail(later)) == left
}

test "the bare address passes over every game in progress but the last that was moved in" {
  tab = open_tab("/#street-4")
  tab.press("a")
  tab.visit("/#street-2")
  type_keys(tab, each("oae", "oz", "or"))
  expect open_tab("/").address() == "/#street-1"
}

test "a link that can't be opened doesn't lead to the game in progress" {
  open_tab("/#street-4").press("a")
  expect open_tab("/#nonsense").address() == "/#street-1"
}

test "a hint's cost is kept but not its words, and Start over forgets it but not the best stars" {
  tab = open_tab("/#street-1")
  tab.click("Hint")
  tab.reload()
  expect tab.has_text(css(".notice"), "Mend the signs!") and tab.count(css(".suggested")) == 0
  call_out(tab, "OU")
  expect tab.name_of(css(".result .stars")) == "2 of 3 stars"
  tab.reload()
  expect (signs(tab), tab.name_of(css(".result .stars"))) == ("BATS/HATS", "2 of 3 stars")

  tab.click("Start over")
  tab.reload()
  call_out(tab, "OU")
  expect tab.name_of(css(".result .stars")) == "3 of 3 stars"
  tab.click("Start over")
  call_out(tab, "OAUO")
  expect tab.name_of(css(".result .stars")) == "2 of 3 stars"
  tab.click("Streets")
  expect tab.count(css("a[href='#street-1'] .earned")) == 3
}

test "Start over can be pressed to forget a hint before any walkout" {
  tab = open_tab("/#street-1")
  tab.click("Hint")
  tab.reload()
  tab.click("Start over")
  expect tab.is_disabled("Start over")
  call_out(tab, "OU")
  expect tab.name_of(css(".result .stars")) == "3 of 3 stars"
}

test "two tabs keep each other's games, and one that's damaged costs nothing else" {
  set_time_limit(120s)
  call_out(open_tab("/#street-1"), "OU")
  (first, second) = (open_tab("/#street-2"), open_tab("/#street-4"))
  call_out(first, "O")
  call_out(second, "A")
  call_out(first, "A")
  third = open_tab("/#street-2")
  expect (signs(third), pickets(third)) == ("BOOTS/SOCKS/CEPS", "AAA")
  third.visit("/#street-4")
  expect (signs(third), pickets(third)) == ("BENS/CHOPS/NITS/TOE", "UUA")

  text = third.stored(:local, game_key("street-2")) else panic("it wasn't kept")
  third.store(:local, game_key("street-2"), each(text.replace("OA", "UA"), forged("UA"), "[7"))
  third.visit("/#street-2")
  expect (signs(third), pickets(third), trail(third)) == ("BOATS/SACKS/COPS", "AEO", "")
  third.visit("/#street-4")
  expect (signs(third), pickets(third)) == ("BENS/CHOPS/NITS/TOE", "UUA")
  third.click("Streets")
  expect third.texts(css("#total")) == ["You have 3 of the town’s 36 stars."]
  expect open_tab("/").address() == "/#street-2"
}

test "a tab that hasn't heard of a move yet still goes on from it" {
  set_time_limit(120s)
  tab = open_tab("/#street-2")
  for (key, walkouts) in [("a", "OA"), ("z", ""), ("r", ""), ("h", "O")] {
    tab.store(:local, game_key("street-2"), forged("AE"))
    tab.store(:local, game_key("street-2"), forged("O"), is_heard: false)
    expect trail(tab) == "AE"
    tab.press(key)
    expect trail(tab) == walkouts
    tab.reload()
    expect trail(tab) == walkouts
  }
}

test "a tab that slept through a hint or a walkout knows what Undo may bring back" {
  set_time_limit(120s)
  tab = open_tab("/#street-2")
  type_keys(tab, "or")
  var meanwhile =
    Attempt.resumed(town_round(2).puzzle, tab.stored(:local, game_key("street-2")) else "")
  was_hint = each(true, false)
  if was_hint { meanwhile = meanwhile.hinted() } else { _ = meanwhile.call('A') }
  tab.store(:local, game_key("street-2"), meanwhile.started_over().written(), is_heard: false)

  tab.press("z")
  expect trail(tab) == if was_hint { "O" } else { "" }
  call_out(tab, if was_hint { "AE" } else { "OAE" })
  expect tab.count(css(".result .earned")) == if was_hint { 2 } else { 3 }
}

test "a hint, or a key that does nothing, leaves another tab's walkouts alone" {
  (other, playing) = (open_tab("/#street-2"), open_tab("/#street-2"))
  playing.press("o")
  type_keys(other, "uh")
  playing.reload()
  call_out(playing, "AE")
  expect (trail(playing), playing.name_of(css(".result .stars"))) == ("OAE", "2 of 3 stars")
}

test "stars that were won before games were kept stay" {
  tab = open_blank_tab()
  tab.store(:local, "vowels-walk-out", `{"stars":{"street-1":3,"street-3":2}}`)
  tab.visit("/")
  expect tab.address() == "/#street-2"
  call_out(tab, "OAE")
  tab.click("Streets")
  expect tab.texts(css("#total")) == ["You have 8 of the town’s 36 stars."]
}

test "if the browser won't store anything, the page says so once, and still plays" {
  tab = open_blank_tab()
  tab.set_storage_full(true)
  tab.visit("/#street-2")
  type_keys(tab, "oa")
  expect tab.count(css(".toast"), showing: "isn’t keeping your games") == 1
  tab.visit("/#street-1")
  tab.visit("/#street-2")
  tab.press("e")
  wait(3s)
  expect (trail(tab), tab.name_of(css(".result .stars"))) == ("OAE", "3 of 3 stars")
}

test "a game that couldn't be stored doesn't come back as an older one" {
  tab = open_tab("/#street-2")
  tab.press("o")
  tab.set_storage_full(true)
  tab.press("a")
  tab.reload()
  expect trail(tab) == ""
}

test "a move that the browser won't store wipes no other tab's game" {
  (first, second) = (open_tab("/#street-2"), open_tab("/#street-2"))
  first.press("o")
  for tab in [first, second] { tab.set_storage_full(true) }
  first.press("a")
  second.press("h")
  expect (trail(first), trail(second)) == ("OA", "O")
}

test "a tab whose move wasn't stored follows the others again once there's room" {
  (first, second) = (open_tab("/#street-12"), open_tab("/#street-12"))
  first.set_storage_full(true)
  first.press("o")
  first.set_storage_full(false)
  type_keys(second, "eai")
  expect trail(first) == "EAI"
  first.press("z")
  expect (trail(first), trail(second)) == ("EA", "EA")
}

test "whatever two tabs do, a street opens with the walkouts of the tab that last moved there" {
  set_time_limit(180s)
  var rng = random.new(each(1, 2))
  tabs = [open_tab("/#street-1"), open_tab("/#street-1")]
  for tab in tabs { tab.set_reduced_motion(true) }

  var left: List<Text> = ["", "", ""], on_street = [1, 1]
  for _ in 0..60 {
    which = rng.below(2)
    tab = tabs[which]
    if rng.chance(0.3) {
      on_street[which] = rng.between(1, 2)
      tab.visit("/#street-{on_street[which]}")
      tab.reload()
      expect trail(tab) == left[on_street[which]]
    } else {
      before = tab.texts(css("#score"))
      tab.press(["a", "e", "o", "u", "z"][rng.below(5)])
      if tab.texts(css("#score")) != before { left[on_street[which]] = trail(tab) }
    }
  }
}
