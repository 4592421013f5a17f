import test_tabs { css, open_blank_tab, open_tab }
import ./reading { call_out, pickets, signs }
import ./round { known_markets }

with test_tabs

test "the map keeps the best result on each street, and opens any of them" {
  tab = open_tab("/#street-2")
  call_out(tab, "OAE")
  tab.visit("/#street-1")
  call_out(tab, "UO")
  tab.click("Start over")
  call_out(tab, "UAAUO")
  tab.reload()
  tab.click("Streets")
  expect tab.texts(css("#total")) == ["You have 6 of the town’s 36 stars."]
  expect [1, 2, 3].map(n => tab.count(css("a[href='#street-{n}'] .earned"))) == [3, 3, 0]
  tab.click(css("strong", text: "7. Larder Walk"))
  expect tab.count(css("dialog")) == 0
  expect signs(tab) == "BRAID/BETTER/JIM/PAIRS"
}

test "a win counts before its march ends, and the next visit starts at an unfinished street" {
  tab = open_tab("/")
  tab.press("u")
  tab.press("o")
  tab.close()
  expect open_tab("/").texts(css("h2")) == ["2. Cobblers’ Row"]
}

test "two tabs keep each other's stars" {
  (first, second) = (open_tab("/#street-1"), open_tab("/#street-2"))
  call_out(first, "U")
  call_out(second, "OAE")
  call_out(first, "O")
  second.click("Streets")
  expect second.texts(css("#total")) == ["You have 6 of the town’s 36 stars."]
}

test "keys don't reach the street while the map is open" {
  tab = open_tab("/")
  tab.click("Streets")
  tab.press("u")
  tab.press("escape")
  tab.press("o")
  expect tab.texts(css(".trail li")) == ["O"]
}

test "today's market goes by the player's own date" {
  (early, late) = (open_blank_tab(), open_blank_tab(browser: "far away"))
  early.set_time_zone("Pacific/Pago_Pago")
  late.set_time_zone("Pacific/Kiritimati")
  for tab in [early, late] {
    tab.visit("/")
    tab.click("Streets")
    tab.click(css("strong", text: "Today’s market"))
    expect tab.texts(css("#score")) == ["0 walkouts · par 5"]
  }

  expect early.address().starts_with("/#day-") and early.address() < late.address()
}

// The other tests of the market run as native code, and this one runs what players get.
test "a date has the same market in a browser, whatever its time zone and language" {
  set_time_limit(120s)
  (zone, language) = each(("Pacific/Pago_Pago", "en"), ("Pacific/Kiritimati", "tr"))
  tab = open_blank_tab()
  tab.set_time_zone(zone)
  tab.set_language(language)
  for (date, _, garbled, line) in known_markets {
    tab.visit("/#day-{date}")
    expect (signs(tab), pickets(tab)) == (garbled.replace(" ", ""), line)
  }
}
