import test_tabs { css, open_tab, wait }
import ./challenge { largest_challenge, largest_scramble, largest_wording }
import ./reading { pickets, signs }
import ./samples { address_of, friend_address, hardest_mess }
import ./steps { call_out, follow_hints, type_keys }

with test_tabs

test "a win at par earns three stars, and leads to the next street" {
  tab = open_tab("/")
  call_out(tab, "UO")
  expect tab.is_visible("Back to work after 2 walkouts! Nobody could do it in fewer.")
  expect tab.name_of(css(".result .stars")) == "3 of 3 stars"
  tab.press("enter")
  expect tab.texts(css("h2")) == ["2. Cobblers’ Row"]
  expect (signs(tab), pickets(tab)) == ("BOATS/SACKS/COPS", "AEO")
  expect tab.texts(css("#score")) == ["0 walkouts · par 3"]
  tab.back()
  expect signs(tab) == "BATS/HATS"
}

test "a long way round earns one star" {
  tab = open_tab("/")
  call_out(tab, "UAAUO")
  expect tab.is_visible("Back to work after 5 walkouts! It can be done in 2.")
  expect tab.name_of(css(".result .stars")) == "1 of 3 stars"
}

test "a march doesn't follow the player to another street" {
  tab = open_tab("/#street-8")
  tab.click("Call out A")
  wait(300ms)
  tab.visit("/#street-1")
  expect (signs(tab), pickets(tab)) == ("BUTS/HOTS", "AA")
}

test "the last street can be played on a phone, and has no next" {
  tab = open_tab("/#street-12")
  tab.resize(360, 740)
  expect not tab.overflows_horizontally(css("html"))
  call_out(tab, "AIO")
  expect (signs(tab), pickets(tab)) == ("LEST&FAEND/BANK/DINER/GULFBELLS", "OOO")
  call_out(tab, "EAEOUE")
  expect signs(tab) == "LOST&FOUND/BANK/DINER/GOLFBALLS"
  expect tab.count(css(".result")) == 1 and not tab.is_visible("Next street")
}

test "an address that names no street says so, and opens the first" {
  tab = open_tab(each("/#street-0", "/#street-13", "/#nonsense"))
  expect tab.has_text(css(".toast"), "That link doesn’t lead")
  expect tab.texts(css("h2")) == ["1. Serif Lane"]
}

test "a secret street keeps its wording from everyone until it's restored" {
  tab = open_tab(friend_address("BATS\nHATS|UO|AOA|secret"))
  expect (signs(tab), pickets(tab)) == ("BUTS/HOTS", "AOA")
  expect tab.texts(css(".wish")) == ["B?TS", "H?TS"]
  expect tab.name_of(css(".scene")).starts_with("BUTS should be B?TS. HOTS should be H?TS.")
  call_out(tab, "OUO")
  expect tab.texts(css(".wish")) == ["BATS", "HATS"]
}

test "a friend's street that can't be restored isn't offered" {
  tab = open_tab(friend_address("CATS|U|EO|open"))
  expect tab.has_text(css(".toast"), "That link doesn’t lead")
  expect signs(tab) == "BUTS/HOTS"
}

test "a link that's made by hand gets the usual notice if the form would refuse its wording" {
  street = each("A\u{331}NNA|OA", "CAFE\u{301}|OE", "שלום DAN|O", "مرحبا OMAR|OU")
  tab = open_tab(friend_address("{street}|A|open"))
  expect tab.has_text(css(".toast"), "That link doesn’t lead")
  expect signs(tab) == "BUTS/HOTS"
}

test "a friend's street that's at every limit can be read and restored, on a phone too" {
  (width, height) = each((1280, 800), (360, 740))
  tab = open_tab(address_of(largest_challenge()))
  tab.resize(width, height)
  expect signs(tab) == largest_scramble.join("/").replace(" ", "")
  expect pickets(tab) == "OOEAIAUU"
  expect tab.texts(css("#score")) == ["0 walkouts · par 7"]
  call_out(tab, "OEIAOEU")
  expect signs(tab) == largest_wording.join("/").replace(" ", "")
  expect tab.is_visible("Back to work after 7 walkouts! Nobody could do it in fewer.")
}

test "a shop's window doesn't give a secret away before its sign is restored" {
  tab = open_tab(friend_address("MARRY ME|OI|AE|secret"))
  expect not tab.texts(css(".ware")).has("💍")
  call_out(tab, "OI")
  expect tab.texts(css(".ware")).has("💍")
}

test "on a friend's street of par 14, hints lead back from a wrong walkout and on to a win at par" {
  set_time_limit(120s)
  tab = open_tab(friend_address(hardest_mess))
  tab.set_reduced_motion(true)
  type_keys(tab, "aah")
  expect tab.has_text(css(".notice"), "There’s no quick way from here. Undo")
  tab.press("r")
  expect follow_hints(tab) == 14
  expect tab.has_text(css(".notice"), "Back to work after 14 walkouts! Nobody could do it")
}
