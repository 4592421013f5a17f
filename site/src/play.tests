import test_tabs { BrowserTab, css, open_tab, wait }
import ./reading { pickets, signs, standing, stars_shown, trail }
import ./steps { type_keys }

with test_tabs

test "Undo takes back one walkout, even the winning one, and Start over takes back all" {
  tab = open_tab("/")
  expect tab.is_disabled("Undo") and tab.is_disabled("Start over")
  steps.call_out(tab, "UO")
  tab.click("Undo")
  wait(3s)
  expect (signs(tab), pickets(tab)) == ("BATS/HOTS", "AU")
  steps.call_out(tab, "A")
  tab.click("Start over")
  expect (signs(tab), pickets(tab)) == ("BUTS/HOTS", "AA")
  expect tab.texts(css("#score")) == ["0 walkouts · par 2"]
}

fn offers_undo(tab: BrowserTab) -> Bool { tab.has_text(css(".notice"), "Undo brings them back") }

test "Undo brings back what Start over cleared, until the next walkout or a reload" {
  set_time_limit(120s)
  tab = open_tab("/#street-12")
  type_keys(tab, "eaior")
  expect trail(tab) == "" and offers_undo(tab)
  type_keys(tab, "rz")
  restored = ("LEST&FEEND/BANK/DANIR/GULFBELLS", "OOO", "4 walkouts · par 9")
  expect standing(tab) == restored and not offers_undo(tab)
  tab.reload()
  expect standing(tab) == restored
  tab.press("z")
  expect trail(tab) == "EAI"

  type_keys(tab, "rozz")
  expect trail(tab) == "" and tab.is_disabled("Undo")
  type_keys(tab, "er")
  tab.reload()
  tab.press("z")
  expect trail(tab) == "" and tab.is_disabled("Undo") and not offers_undo(tab)
}

test "a game that's brought back has the cost of any hint taken before or since" {
  set_time_limit(180s)
  (buttons, expected) = each(
    ("Hint,Call out O,Start over,Undo,Call out U", 2),
    ("Call out O,Start over,Hint,Undo,Call out U", 2),
    ("Call out O,Start over,Hint,Start over,Undo,Call out U", 2),
    ("Hint,Call out O,Start over,Call out O,Call out U", 3),
    ("Call out O,Call out U,Start over,Undo", 3),
  )
  tab = open_tab("/#street-1")
  tab.set_reduced_motion(true)
  for button in buttons.split(',') { tab.click(button) }
  expect (signs(tab), trail(tab)) == ("BATS/HATS", "OU")
  expect stars_shown(tab) == "{expected} of 3 stars"
}

test "opening a result on my street isn't leaving it, and bringing a game back is a move" {
  tab = open_tab("/#street-2")
  type_keys(tab, "oar")
  open_tab("/#street-4").press("a")
  tab.visit("/#result-street-2.T0FF")
  tab.click("Undo")
  later = open_tab("/")
  expect (later.address(), trail(later)) == ("/#street-2", "OA")
}
