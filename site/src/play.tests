import test_tabs { BrowserTab, css, open_tab, wait }
import ./kept { trail }
import ./reading { pickets, signs }

with test_tabs

fn type_keys(tab: BrowserTab, keys: Str) {
  for key in keys.chars { tab.press("{key}") }
}

fn standing(tab: BrowserTab) -> (Text, Text, Text) {
  (signs(tab), pickets(tab), tab.texts(css("#score strong"))[0])
}

test "a tab that was left open shows the street's game, and Undo goes on from there" {
  set_time_limit(120s)
  (first, elsewhere) = (open_tab("/#street-12"), open_tab("/#street-4"))
  untouched = elsewhere.screen()
  reading.call_out(first, "O")
  second = open_tab("/#street-12")
  second.set_reduced_motion(true)
  type_keys(second, "zeaiou")

  // There's no wait, so a march would be caught at its start.
  expect standing(first) == ("LEST&FEEND/BANK/DANIR/GOLFBELLS", "OOU", "5 walkouts")

  first.click("Undo")
  after_undo = ("LEST&FEEND/BANK/DANIR/GULFBELLS", "OOO", "4 walkouts")
  expect standing(second) == after_undo
  wait(3s)
  expect standing(first) == after_undo
  first.reload()
  expect standing(first) == after_undo and elsewhere.screen() == untouched
}
