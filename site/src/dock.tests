import random
import test_tabs { css, open_tab }
import ./reading { trail }
import ./steps { call_out }

with test_tabs

test "hints lead to a win at par, which earns two stars until it's done without them" {
  tab = open_tab("/#street-2")
  tab.click("Hint")
  expect tab.has_text(css(".notice"), "Call out O, and you can finish in 2 more.")
  expect tab.name_of(css(".suggested")) == "Call out O"
  call_out(tab, "OA")
  expect tab.count(css(".suggested")) == 0
  tab.press("h")
  expect tab.has_text(css(".notice"), "Call out E, and it’s settled.")
  call_out(tab, "E")
  expect tab.has_text(css(".notice"), "Do it without a hint for the third star.")
  expect tab.count(css(".earned")) == 2
  tab.click("Start over")
  call_out(tab, "OAE")
  tab.press("h")
  expect tab.count(css(".earned")) == 3
}

test "when the player is lost, the hint counts down the walkouts to undo" {
  tab = open_tab("/#street-12")
  call_out(tab, "UE")
  tab.click("Hint")
  expect tab.has_text(css(".notice"), "Undo 2 walkouts.")
  tab.click("Undo")
  expect tab.has_text(css(".notice"), "Undo 1 walkout.")
  tab.click("Undo")
  expect tab.has_text(css(".notice"), "Everybody out.")
}

test "a hint doesn't outlast its attempt" {
  tab = open_tab("/#street-2")
  tab.click("Hint")
  expect tab.count(css(".suggested")) == 1
  tab.press("r")
  expect tab.count(css(".suggested")) == 0
}

test "Undo withdraws a hint's way forward" {
  tab = open_tab("/#street-2")
  call_out(tab, "O")
  tab.click("Hint")
  expect tab.name_of(css(".suggested")) == "Call out A"
  tab.click("Undo")
  expect tab.count(css(".suggested")) == 0
  expect tab.has_text(css(".notice"), "Every copy walks out")
}

test "a long game lists its last ten walkouts, and Z takes back just one" {
  tab = open_tab("/")
  call_out(tab, "UAAUAAUAAOAA")
  expect trail(tab) == "AUAAUAAOAA"
  tab.press("z")
  expect tab.texts(css("#score")) == ["11 walkouts · par 2"]
}

test "a hint stops saying that there's no quick way once Undo has opened one" {
  tab = open_tab("/#street-4")
  call_out(tab, "IEA")
  tab.click("Hint")
  expect tab.has_text(css(".notice"), "There’s no quick way from here. Undo 3 walkouts.")
  tab.click("Undo")
  expect tab.texts(css(".notice"))
    == ["The shop steward whispers: “Call out U, and you can finish in 4 more.”"]
}

test "while a lost player undoes, asking again never changes the hint that's showing" {
  set_time_limit(120s)
  street = each(1..=12)
  tab = open_tab("/#street-{street}")
  tab.set_reduced_motion(true)
  var rng = random.new(street)
  for _ in 0..8 { tab.press(["a", "e", "i", "o", "u"][rng.below(5)]) }
  tab.press("h")
  while not tab.is_disabled("Undo") {
    tab.press("z")
    shown = tab.texts(css(".notice"))
    tab.press("h")
    if shown[0].starts_with("The shop steward") { expect tab.texts(css(".notice")) == shown }
  }

  expect tab.has_text(css(".notice"), "Call out")
}
