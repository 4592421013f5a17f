import test_tabs { css, open_tab, wait }
import ./reading { pickets, signs, trail }
import ./steps { call_out }

with test_tabs

test "two walkouts turn BUTS and HOTS into BATS and HATS" {
  tab = open_tab("/")
  expect (signs(tab), pickets(tab)) == ("BUTS/HOTS", "AA")
  expect tab.texts(css(".call small")) == ["×0", "×0", "×0", "×1", "×1"]
  call_out(tab, "O")
  expect (signs(tab), pickets(tab)) == ("BUTS/HATS", "AO")
  expect tab.texts(css(".call small")) == ["×1", "×0", "×0", "×0", "×1"]
  expect tab.texts(css("#score")) == ["1 walkout · par 2"]
  call_out(tab, "U")
  expect (signs(tab), pickets(tab)) == ("BATS/HATS", "OU")
  expect trail(tab) == "OU"
  expect tab.has_text(css(".notice"), "Back to work")
}

test "a vowel can be called from its sign, but not from the picket line" {
  tab = open_tab("/")
  tab.click(css(".figure.vowel-U .letter"))
  wait(3s)
  tab.click(css(".figure.vowel-A:not(.working) .letter"))
  wait(3s)
  expect (signs(tab), pickets(tab)) == ("BATS/HOTS", "AU")
}

test "reading the rules leaves the game as it was" {
  tab = open_tab("/")
  call_out(tab, "O")
  tab.click("Rules")
  expect tab.is_visible("How to play")
  for topic in [
    "Your games are kept",
    "whichever tab you play it in",
    "Undo brings the game back",
    "the last 30 streets",
    "up to 99 walkouts",
    "Watch",
    "Pass it on",
  ] {
    expect tab.has_text(css("dialog"), topic)
  }

  tab.click("Close")
  expect not tab.is_visible("How to play") and signs(tab) == "BUTS/HATS"
}

test "random clicking breaks nothing" {
  set_time_limit(120s)
  tab = open_tab(each("/", "/#street-8", "/#result-street-2.T0FF"))
  tab.set_frame_rate(5)
  tab.run_random_steps(60)
}

test "sound starts off, and the game plays the same with it on" {
  tab = open_tab("/")
  expect tab.attribute("Sound", "aria-pressed") == "false"
  tab.click("Sound")
  call_out(tab, "UO")
  expect tab.attribute("Sound", "aria-pressed") == "true" and signs(tab) == "BATS/HATS"
}
