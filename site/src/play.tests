import test_tabs { BrowserTab, css, open_tab, wait }
import ./kept { trail }
import ./reading { pickets, signs }

with test_tabs

fn type_keys(tab: BrowserTab, keys: Str) {
  for key in keys.chars { tab.press("{key}") }
}

fn standing(tab: BrowserTab) -> (Text, Text, Text) {
  (signs(tab), pickets(tab), tab.texts(css("#score strong"))[0])
}

test "a tab that was left open shows the street's game, and Undo goes on from there" {
  set_time_limit(120s)
  (first, elsewhere) = (open_tab("/#street-12"), open_tab("/#street-4"))
  untouched = elsewhere.screen()
  reading.call_out(first, "O")
  second = open_tab("/#street-12")
  second.set_reduced_motion(true)
  type_keys(second, "zeaiou")

  // There's no wait, so a march would be caught at its start.
  expect standing(first) == ("LEST&FEEND/BANK/DANIR/GOLFBELLS", "OOU", "5 walkouts")

  first.click("Undo")
  after_undo = ("LEST&FEEND/BANK/DANIR/GULFBELLS", "OOO", "4 walkouts")
  expect standing(second) == after_undo
  wait(3s)
  expect standing(first) == after_undo
  first.reload()
  expect standing(first) == after_undo and elsewhere.screen() == untouched
}

fn stars_shown(tab: BrowserTab) -> Text {
  wait(3s)
  tab.name_of(css(".result .stars"))
}

// Two tabs on street 2 after O, of which the second has a friend's result.
fn tabs_with_a_result() -> (BrowserTab, BrowserTab) {
  first = open_tab("/#street-2")
  first.set_reduced_motion(true)
  first.press("o")
  (first, open_tab("/#result-street-2.T0FF"))
}

test "watching in a second tab costs the first a star, and isn't disturbed by its walkouts" {
  set_time_limit(120s)
  (first, second) = tabs_with_a_result()
  second.set_frame_rate(5)
  for button in ["Watch", "Watch anyway", "Next"] { second.click(button) }
  wait(700ms)
  marching = second.screen()
  first.press("a")
  expect second.screen() == marching
  wait(3s)
  expect signs(second) == "BAATS/SACKS/CEPS"

  second.click("Stop watching")
  expect standing(second) == ("BOOTS/SOCKS/CEPS", "AAA", "2 walkouts")
  first.press("e")
  expect (stars_shown(first), stars_shown(second)) == ("2 of 3 stars", "2 of 3 stars")
}

test "a hint in a second tab costs the first a star, and its words go when the game changes" {
  set_time_limit(120s)
  (first, second) = tabs_with_a_result()
  second.click("Hint")
  expect second.has_text(css(".notice"), "Call out A") and second.count(css(".suggested")) == 1
  first.press("a")
  expect not second.has_text(css(".notice"), "Call out") and second.count(css(".suggested")) == 0
  first.press("e")
  expect stars_shown(first) == "2 of 3 stars"
}

test "a warning that's declined in a second tab costs the first nothing" {
  (first, second) = tabs_with_a_result()
  for button in ["Watch", "Not now"] { second.click(button) }
  type_keys(first, "ae")
  expect stars_shown(first) == "3 of 3 stars"
}
