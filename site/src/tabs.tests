// What several tabs of one browser do to each other. tabs_model.tests tries that at random.
import test_tabs { BrowserTab, css, open_tab, wait }
import ./attempt { Attempt, forged }
import ./reading {
  contents_of_form, everything_stored, listed_in_progress, pickets, signs, standing, stars_shown,
  trail,
}
import ./round { town_round }
import ./samples { game_key, numbered_street, secret_street, street_2_after_o }
import ./steps { call_out, passed_link, press_next, type_keys, visitor, watch_anyway }

with test_tabs

// One game on each street, and one form.

test "a tab that was left open shows the street's game, and Undo goes on from there" {
  set_time_limit(120s)
  (first, elsewhere) = (open_tab("/#street-12"), open_tab("/#street-4"))
  untouched = elsewhere.screen()
  call_out(first, "O")
  second = open_tab("/#street-12")
  second.set_reduced_motion(true)
  type_keys(second, "zeaiou")

  // There's no wait, so a march would be caught at its start.
  expect standing(first) == ("LEST&FEEND/BANK/DANIR/GOLFBELLS", "OOU", "5 walkouts · par 9")

  first.click("Undo")
  after_undo = ("LEST&FEEND/BANK/DANIR/GULFBELLS", "OOO", "4 walkouts · par 9")
  expect standing(second) == after_undo
  wait(3s)
  expect standing(first) == after_undo
  first.reload()
  expect standing(first) == after_undo and elsewhere.screen() == untouched
}

test "two tabs keep each other's games, and one that's damaged costs nothing else" {
  set_time_limit(120s)
  call_out(open_tab("/#street-1"), "OU")
  (first, second) = (open_tab("/#street-2"), open_tab("/#street-4"))
  call_out(first, "O")
  call_out(second, "A")
  call_out(first, "A")
  third = open_tab("/#street-2")
  expect (signs(third), pickets(third)) == ("BOOTS/SOCKS/CEPS", "AAA")
  third.visit("/#street-4")
  expect (signs(third), pickets(third)) == ("BENS/CHOPS/NITS/TOE", "UUA")

  text = third.stored(:local, game_key("street-2")) else panic("it wasn't kept")
  third.store(:local, game_key("street-2"), each(text.replace("OA", "UA"), forged("UA"), "[7"))
  third.visit("/#street-2")
  expect (signs(third), pickets(third), trail(third)) == ("BOATS/SACKS/COPS", "AEO", "")
  third.visit("/#street-4")
  expect (signs(third), pickets(third)) == ("BENS/CHOPS/NITS/TOE", "UUA")
  third.click("Streets")
  expect third.texts(css("#total")) == ["You have 3 of the town’s 36 stars."]
  expect open_tab("/").address() == "/#street-2"
}

test "a tab that hasn't heard of a move yet still goes on from it" {
  set_time_limit(120s)
  tab = open_tab("/#street-2")
  for (key, walkouts) in [("a", "OA"), ("z", ""), ("r", ""), ("h", "O")] {
    tab.store(:local, game_key("street-2"), forged("AE"))
    tab.store(:local, game_key("street-2"), forged("O"), is_heard: false)
    expect trail(tab) == "AE"
    tab.press(key)
    expect trail(tab) == walkouts
    tab.reload()
    expect trail(tab) == walkouts
  }
}

test "a tab that slept through a hint or a walkout knows what Undo may bring back" {
  set_time_limit(120s)
  tab = open_tab("/#street-2")
  type_keys(tab, "or")
  var meanwhile =
    Attempt.resumed(town_round(2).puzzle, tab.stored(:local, game_key("street-2")) else "")
  was_hint = each(true, false)
  if was_hint { meanwhile = meanwhile.hinted() } else { _ = meanwhile.call('A') }
  tab.store(:local, game_key("street-2"), meanwhile.started_over().written(), is_heard: false)

  tab.press("z")
  expect trail(tab) == if was_hint { "O" } else { "" }
  call_out(tab, if was_hint { "AE" } else { "OAE" })
  expect tab.count(css(".result .earned")) == if was_hint { 2 } else { 3 }
}

test "two tabs keep each other's stars" {
  (first, second) = (open_tab("/#street-1"), open_tab("/#street-2"))
  call_out(first, "U")
  call_out(second, "OAE")
  call_out(first, "O")
  second.click("Streets")
  expect second.texts(css("#total")) == ["You have 6 of the town’s 36 stars."]
}

test "any tab passes on the street's one game, and leaves it and a hint's words alone" {
  tab = open_tab("/#street-2")
  tab.press("a")
  other = open_tab("/#street-2")
  type_keys(other, "zo")
  tab.press("h")
  before = (everything_stored(tab), tab.texts(css(".notice")))
  expect passed_link(tab).ends_with(street_2_after_o)
  expect (everything_stored(tab), tab.texts(css(".notice"))) == before
}

test "the form is the same in every tab, and Clear empties it in all of them" {
  set_time_limit(120s)
  (first, second) = (open_tab("/"), open_tab("/"))
  for tab in [first, second] { tab.click("Scramble for a friend") }
  first.type("Sign 1", "tea")
  first.type("Sign 2", "cakes")
  first.click("Make my friend guess the wording")
  first.click("Scramble")
  expect contents_of_form(second) == (["tea", "cakes", "", ""], "dispute", true)
  expect second.value("Link") == first.value("Link")

  second.click("Clear")
  expect contents_of_form(first) == (["", "", "", ""], "dispute", false)
  expect first.count(css("#outcome")) == 0
}

// Hints and watching.

// Two tabs on street 2 after O, of which the second has a friend's result.
fn tabs_with_a_result() -> (BrowserTab, BrowserTab) {
  first = open_tab("/#street-2")
  first.set_reduced_motion(true)
  first.press("o")
  (first, open_tab("/#result-street-2.T0FF"))
}

test "watching in a second tab costs the first a star, and isn't disturbed by its walkouts" {
  set_time_limit(120s)
  (first, second) = tabs_with_a_result()
  second.set_frame_rate(5)
  watch_anyway(second)
  second.click("Next")
  wait(700ms)
  marching = second.screen()
  first.press("a")
  expect second.screen() == marching
  wait(3s)
  expect signs(second) == "BAATS/SACKS/CEPS"

  second.click("Stop watching")
  expect standing(second) == ("BOOTS/SOCKS/CEPS", "AAA", "2 walkouts · par 3")
  first.press("e")
  expect (stars_shown(first), stars_shown(second)) == ("2 of 3 stars", "2 of 3 stars")
}

test "a hint in a second tab costs the first a star, and its words go when the game changes" {
  set_time_limit(120s)
  (first, second) = tabs_with_a_result()
  second.click("Hint")
  expect second.has_text(css(".notice"), "Call out A") and second.count(css(".suggested")) == 1
  first.press("a")
  expect not second.has_text(css(".notice"), "Call out") and second.count(css(".suggested")) == 0
  first.press("e")
  expect stars_shown(first) == "2 of 3 stars"
}

fn shows_hint(tab: BrowserTab) -> Bool { tab.has_text(css(".notice"), "Call out O") }

test "a hint's words show in each tab that asked, and Start over in one forgets them in all" {
  set_time_limit(120s)
  (first, second) = (open_tab("/#street-2"), open_tab("/#street-2"))
  first.click("Hint")
  expect (shows_hint(first), shows_hint(second)) == (true, false)
  second.click("Hint")
  expect (shows_hint(first), shows_hint(second)) == (true, true)

  second.click("Start over")
  expect (shows_hint(first), shows_hint(second)) == (false, false)
  expect first.is_disabled("Undo") and second.is_disabled("Undo")
  call_out(first, "OAE")
  expect stars_shown(first) == "3 of 3 stars"
}

test "a warning that's declined in a second tab costs the first nothing" {
  (first, second) = tabs_with_a_result()
  for button in ["Watch", "Not now"] { second.click(button) }
  type_keys(first, "ae")
  expect stars_shown(first) == "3 of 3 stars"
}

test "a hint, or a key that does nothing, leaves another tab's walkouts alone" {
  (other, playing) = (open_tab("/#street-2"), open_tab("/#street-2"))
  playing.press("o")
  type_keys(other, "uh")
  playing.reload()
  call_out(playing, "AE")
  expect (trail(playing), playing.name_of(css(".result .stars"))) == ("OAE", "2 of 3 stars")
}

test "watching leaves another tab's walkouts alone" {
  watching = visitor()
  playing = open_tab("/#street-2")
  playing.press("a")
  watch_anyway(watching)
  press_next(watching, 5)
  watching.click("Stop watching")
  playing.reload()
  expect trail(playing) == "OA"
}

// A browser that won't store a move.

test "a move that the browser won't store wipes no other tab's game" {
  (first, second) = (open_tab("/#street-2"), open_tab("/#street-2"))
  first.press("o")
  for tab in [first, second] { tab.set_storage_full(true) }
  first.press("a")
  second.press("h")
  expect (trail(first), trail(second)) == ("OA", "O")
}

test "a tab whose move wasn't stored follows the others again once there's room" {
  (first, second) = (open_tab("/#street-12"), open_tab("/#street-12"))
  first.set_storage_full(true)
  first.press("o")
  first.set_storage_full(false)
  type_keys(second, "eai")
  expect trail(first) == "EAI"
  first.press("z")
  expect (trail(first), trail(second)) == ("EA", "EA")
}

// A friend's street that another tab has removed.

test "a move lists a street again that another tab has removed" {
  (playing, tidying) = (open_tab(secret_street), open_tab(numbered_street(1)))
  playing.press("i")
  tidying.click("Streets")
  tidying.click("Remove CIKE · TEO")
  playing.press("h")
  expect not playing.stored_keys(:local).any(key => key.contains("Q0FLRQ"))
  playing.press("o")
  expect tidying.texts(css("#friends strong")) == ["CIKE · TEO", "HOT 1"]
  expect tidying.count(css("#friends .earned")) == 2
}

test "a hint on a removed street still costs its star once another tab lists it again" {
  set_time_limit(120s)
  (hinted, moving) = (open_tab(secret_street), open_tab(secret_street))
  tidying = open_tab(numbered_street(1))
  tidying.click("Streets")
  tidying.click("Remove CIKE · TEO")
  hinted.press("h")
  type_keys(moving, "io")
  expect tidying.count(css("#friends .earned")) == 2
}

test "a street that's removed and opened again starts afresh in every tab" {
  (playing, tidying) = (open_tab(secret_street), open_tab(numbered_street(1)))
  playing.press("i")
  tidying.click("Streets")
  tidying.click("Remove CIKE · TEO")
  expect trail(playing) == "I"
  tidying.visit(secret_street)
  expect (trail(playing), trail(tidying)) == ("", "")
}

test "undoing a Start over lists a removed street again, with the game that it brings back" {
  set_time_limit(120s)
  (playing, tidying) = (open_tab(secret_street), open_tab("/#street-1"))
  call_out(playing, "I")
  playing.click("Start over")
  tidying.click("Streets")
  tidying.click("Remove CIKE · TEO")
  expect tidying.count(css("#friends strong")) == 0

  playing.click("Undo")
  expect signs(playing) == "CAKE/TEO"
  expect listed_in_progress(tidying) == ["CIKE · TEO: In progress, 1 walkout"]
}
