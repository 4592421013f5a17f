import test_tabs { css, open_tab }
import ./reading { pickets, signs, trail }
import ./samples { secret_street }
import ./steps { call_out }

with test_tabs

test "a long game lists its last ten walkouts, and Z takes back just one" {
  tab = open_tab("/")
  call_out(tab, "UAAUAAUAAOAA")
  expect trail(tab) == "AUAAUAAOAA"
  tab.press("z")
  expect tab.texts(css("#score")) == ["11 walkouts · par 2"]
}

test "the last street can be played on a phone, and has no next" {
  tab = open_tab("/#street-12")
  tab.resize(360, 740)
  expect not tab.overflows_horizontally(css("html"))
  call_out(tab, "AIO")
  expect (signs(tab), pickets(tab)) == ("LEST&FAEND/BANK/DINER/GULFBELLS", "OOO")
  call_out(tab, "EAEOUE")
  expect signs(tab) == "LOST&FOUND/BANK/DINER/GOLFBALLS"
  expect tab.count(css(".result")) == 1 and not tab.is_visible("Next street")
}

test "after a win with no next street, Enter opens the form or Streets" {
  (address, walkouts, button, panel) = each(
    (secret_street, "IO", "Send one back", "Scramble for a friend"),
    ("/#street-12", "AIOEAEOUE", "More streets", "The streets"),
  )
  tab = open_tab(address)
  call_out(tab, walkouts)
  expect tab.is_focused(button)
  tab.press("enter")
  expect tab.texts(css("dialog h3")) == [panel]
}
