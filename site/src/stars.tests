import test_tabs { css, open_blank_tab, open_tab }
import ./reading { pickets, signs }
import ./steps { call_out }

with test_tabs

test "a win at par earns three stars, and leads to the next street" {
  tab = open_tab("/")
  call_out(tab, "UO")
  expect tab.is_visible("Back to work after 2 walkouts! Nobody could do it in fewer.")
  expect tab.name_of(css(".result .stars")) == "3 of 3 stars"
  tab.press("enter")
  expect tab.texts(css("h2")) == ["2. Cobblers’ Row"]
  expect (signs(tab), pickets(tab)) == ("BOATS/SACKS/COPS", "AEO")
  expect tab.texts(css("#score")) == ["0 walkouts · par 3"]
  tab.back()
  expect signs(tab) == "BATS/HATS"
}

test "a long way round earns one star" {
  tab = open_tab("/")
  call_out(tab, "UAAUO")
  expect tab.is_visible("Back to work after 5 walkouts! It can be done in 2.")
  expect tab.name_of(css(".result .stars")) == "1 of 3 stars"
}

test "a win counts before its march ends, and the next visit starts at an unfinished street" {
  tab = open_tab("/")
  tab.press("u")
  tab.press("o")
  tab.close()
  expect open_tab("/").texts(css("h2")) == ["2. Cobblers’ Row"]
}

test "stars that were won before games were kept stay" {
  tab = open_blank_tab()
  tab.store(:local, "vowels-walk-out", `{"stars":{"street-1":3,"street-3":2}}`)
  tab.visit("/")
  expect tab.address() == "/#street-2"
  call_out(tab, "OAE")
  tab.click("Streets")
  expect tab.texts(css("#total")) == ["You have 8 of the town’s 36 stars."]
}
