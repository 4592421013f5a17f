import random
import test_tabs { css, open_tab }
import ./reading { signs }
import ./samples { friend_address, hardest_mess }
import ./steps { call_out, follow_hints, type_keys }

with test_tabs

test "hints lead to a win at par, which earns two stars until it's done without them" {
  tab = open_tab("/#street-2")
  tab.click("Hint")
  expect tab.has_text(css(".notice"), "Call out O, and you can finish in 2 more.")
  expect tab.name_of(css(".suggested")) == "Call out O"
  call_out(tab, "OA")
  expect tab.count(css(".suggested")) == 0
  tab.press("h")
  expect tab.has_text(css(".notice"), "Call out E, and it’s settled.")
  call_out(tab, "E")
  expect tab.has_text(css(".notice"), "Do it without a hint for the third star.")
  expect tab.count(css(".earned")) == 2
  tab.click("Start over")
  call_out(tab, "OAE")
  tab.press("h")
  expect tab.count(css(".earned")) == 3
}

test "each street in town opens with the hint that it always has" {
  set_time_limit(120s)
  tab = open_tab("/")
  for index, (vowel, more) in [
    ('O', 1), ('O', 2), ('A', 2), ('A', 3), ('A', 4), ('O', 4), ('E', 4), ('I', 5), ('A', 5),
    ('O', 6), ('A', 7), ('A', 8),
  ] {
    tab.visit("/#street-{index + 1}")
    tab.click("Hint")
    expect tab.texts(css(".notice"))
      == ["The shop steward whispers: “Call out {vowel}, and you can finish in {more} more.”"]
  }
}

test "when the player is lost, the hint counts down the walkouts to undo" {
  tab = open_tab("/#street-12")
  call_out(tab, "UE")
  tab.click("Hint")
  expect tab.has_text(css(".notice"), "Undo 2 walkouts.")
  tab.click("Undo")
  expect tab.has_text(css(".notice"), "Undo 1 walkout.")
  tab.click("Undo")
  expect tab.has_text(css(".notice"), "Everybody out.")
}

test "a hint doesn't outlast its attempt" {
  tab = open_tab("/#street-2")
  tab.click("Hint")
  expect tab.count(css(".suggested")) == 1
  tab.press("r")
  expect tab.count(css(".suggested")) == 0
}

test "Undo withdraws a hint's way forward" {
  tab = open_tab("/#street-2")
  call_out(tab, "O")
  tab.click("Hint")
  expect tab.name_of(css(".suggested")) == "Call out A"
  tab.click("Undo")
  expect tab.count(css(".suggested")) == 0
  expect tab.has_text(css(".notice"), "Every copy walks out")
}

test "a hint stops saying that there's no quick way once Undo has opened one" {
  tab = open_tab("/#street-4")
  call_out(tab, "IEA")
  tab.click("Hint")
  expect tab.has_text(css(".notice"), "There’s no quick way from here. Undo 3 walkouts.")
  tab.click("Undo")
  expect tab.texts(css(".notice"))
    == ["The shop steward whispers: “Call out U, and you can finish in 4 more.”"]
}

test "while a lost player undoes, asking again never changes the hint that's showing" {
  set_time_limit(120s)
  street = each(1..=12)
  tab = open_tab("/#street-{street}")
  tab.set_reduced_motion(true)
  var rng = random.new(street)
  for _ in 0..8 { tab.press(["a", "e", "i", "o", "u"][rng.below(5)]) }
  tab.press("h")
  while not tab.is_disabled("Undo") {
    tab.press("z")
    shown = tab.texts(css(".notice"))
    tab.press("h")
    if shown[0].starts_with("The shop steward") { expect tab.texts(css(".notice")) == shown }
  }

  expect tab.has_text(css(".notice"), "Call out")
}

test "on a friend's street of par 14, hints lead back from a wrong walkout and on to a win at par" {
  set_time_limit(120s)
  tab = open_tab(friend_address(hardest_mess))
  tab.set_reduced_motion(true)
  type_keys(tab, "aah")
  expect tab.has_text(css(".notice"), "There’s no quick way from here. Undo")
  tab.press("r")
  expect follow_hints(tab) == 14
  expect tab.has_text(css(".notice"), "Back to work after 14 walkouts! Nobody could do it")
}

test "a hint's cost is kept but not its words, and Start over forgets it but not the best stars" {
  tab = open_tab("/#street-1")
  tab.click("Hint")
  tab.reload()
  expect tab.has_text(css(".notice"), "Mend the signs!") and tab.count(css(".suggested")) == 0
  call_out(tab, "OU")
  expect tab.name_of(css(".result .stars")) == "2 of 3 stars"
  tab.reload()
  expect (signs(tab), tab.name_of(css(".result .stars"))) == ("BATS/HATS", "2 of 3 stars")

  tab.click("Start over")
  tab.reload()
  call_out(tab, "OU")
  expect tab.name_of(css(".result .stars")) == "3 of 3 stars"
  tab.click("Start over")
  call_out(tab, "OAUO")
  expect tab.name_of(css(".result .stars")) == "2 of 3 stars"
  tab.click("Streets")
  expect tab.count(css("a[href='#street-1'] .earned")) == 3
}

test "Start over can be pressed to forget a hint before any walkout" {
  tab = open_tab("/#street-1")
  tab.click("Hint")
  tab.reload()
  tab.click("Start over")
  expect tab.is_disabled("Start over")
  call_out(tab, "OU")
  expect tab.name_of(css(".result .stars")) == "3 of 3 stars"
}
