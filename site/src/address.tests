import test_tabs { css, open_tab }
import ./challenge { largest_challenge, largest_scramble, largest_wording }
import ./reading { pickets, signs }
import ./samples { address_of, friend_address }
import ./steps { call_out, type_keys }

with test_tabs

test "an address that names no street says so, and opens the first" {
  tab = open_tab(each("/#street-0", "/#street-13", "/#nonsense"))
  expect tab.has_text(css(".toast"), "That link doesn’t lead")
  expect tab.texts(css("h2")) == ["1. Serif Lane"]
}

test "a friend's street that can't be restored isn't offered" {
  tab = open_tab(friend_address("CATS|U|EO|open"))
  expect tab.has_text(css(".toast"), "That link doesn’t lead")
  expect signs(tab) == "BUTS/HOTS"
}

test "a link that's made by hand gets the usual notice if the form would refuse its wording" {
  street = each("A\u{331}NNA|OA", "CAFE\u{301}|OE", "שלום DAN|O", "مرحبا OMAR|OU")
  tab = open_tab(friend_address("{street}|A|open"))
  expect tab.has_text(css(".toast"), "That link doesn’t lead")
  expect signs(tab) == "BUTS/HOTS"
}

test "a friend's street that's at every limit can be read and restored, on a phone too" {
  (width, height) = each((1280, 800), (360, 740))
  tab = open_tab(address_of(largest_challenge()))
  tab.resize(width, height)
  expect signs(tab) == largest_scramble.join("/").replace(" ", "")
  expect pickets(tab) == "OOEAIAUU"
  expect tab.texts(css("#score")) == ["0 walkouts · par 7"]
  call_out(tab, "OEIAOEU")
  expect signs(tab) == largest_wording.join("/").replace(" ", "")
  expect tab.is_visible("Back to work after 7 walkouts! Nobody could do it in fewer.")
}

test "the bare address passes over every game in progress but the last that was moved in" {
  tab = open_tab("/#street-4")
  tab.press("a")
  tab.visit("/#street-2")
  type_keys(tab, each("oae", "oz", "or"))
  expect open_tab("/").address() == "/#street-1"
}

test "a link that can't be opened doesn't lead to the game in progress" {
  open_tab("/#street-4").press("a")
  expect open_tab("/#nonsense").address() == "/#street-1"
}
