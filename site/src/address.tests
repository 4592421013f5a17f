import test_tabs { css, open_blank_tab, open_tab }
import ./challenge { largest_challenge, largest_scramble, largest_wording }
import ./reading { pickets, signs }
import ./samples { address_of, friend_address }
import ./steps { call_out, type_keys }

with test_tabs

test "an address that names no street says so, and opens the first" {
  tab = open_tab(each("/#street-0", "/#street-13", "/#nonsense"))
  expect tab.has_text(css(".toast"), "That link doesn’t lead")
  expect tab.texts(css("h2")) == ["1. Serif Lane"]
}

test "the friend's link in README.md opens as it says" {
  tab = open_tab("/#friend-VEVBCkNBS0VTfE9FVUF8T1VFQXxvcGVu")
  expect (signs(tab), tab.texts(css(".wish"))) == ("TOE/CUKAS", ["TEA", "CAKES"])
}

test "a friend's street that can't be restored isn't offered" {
  tab = open_tab(friend_address("CATS|U|EO|open"))
  expect tab.has_text(css(".toast"), "That link doesn’t lead")
  expect signs(tab) == "BUTS/HOTS"
}

test "a link that's made by hand gets the usual notice if the form would refuse its wording" {
  street = each("A\u{331}NNA|OA", "CAFE\u{301}|OE", "שלום DAN|O", "مرحبا OMAR|OU")
  tab = open_tab(friend_address("{street}|A|open"))
  expect tab.has_text(css(".toast"), "That link doesn’t lead")
  expect signs(tab) == "BUTS/HOTS"
}

test "in a link, an invisible character counts toward the 20 unless it clings to a vowel" {
  (wording, opens) = each(
    ("HAT{"S".repeat(16)}\u{200b}", true),
    ("HAT{"S".repeat(17)}\u{200b}", false),
    ("HA\u{200b}T{"S".repeat(17)}", true),
    ("HA\u{1}T{"S".repeat(17)}", false),
  )
  tab = open_tab(friend_address("{wording}|O|A|open"))
  expect tab.count(css(".toast"), showing: "That link doesn’t lead") == Int(not opens)
  expect tab.texts(css("h2")) == [if opens { "A friend’s street" } else { "1. Serif Lane" }]
  if opens { expect tab.texts(css("#score")) == ["0 walkouts · par 1"] }
}

test "a friend's street that's at every limit can be read and restored, on a phone too" {
  (width, height) = each((1280, 800), (360, 740))
  tab = open_tab(address_of(largest_challenge()))
  tab.resize(width, height)
  expect signs(tab) == largest_scramble.join("/").replace(" ", "")
  expect pickets(tab) == "OOEAIAUU"
  expect tab.texts(css("#score")) == ["0 walkouts · par 7"]
  call_out(tab, "OEIAOEU")
  expect signs(tab) == largest_wording.join("/").replace(" ", "")
  expect tab.is_visible("Back to work after 7 walkouts! Nobody could do it in fewer.")
}

test "the bare address passes over every game in progress but the last that was moved in" {
  tab = open_tab("/#street-4")
  tab.press("a")
  tab.visit("/#street-2")
  type_keys(tab, each("oae", "oz", "or"))
  expect open_tab("/").address() == "/#street-1"
}

test "a link that can't be opened doesn't lead to the game in progress" {
  open_tab("/#street-4").press("a")
  expect open_tab("/#nonsense").address() == "/#street-1"
}

test "once every street in town has stars, the bare address opens the first" {
  tab = open_blank_tab()
  stars = List.filled_by(12, index => "\"street-{index + 1}\":3").join(",")
  tab.store(:local, "vowels-walk-out", `{"stars":{` + stars + "}}")
  tab.visit("/")
  expect tab.address() == "/#street-1"
  tab.click("Streets")
  expect tab.texts(css("#total")) == ["You have 36 of the town’s 36 stars."]
}
