import test_tabs { css, open_blank_tab, open_tab }
import ./attempt { forged }
import ./reading { listed_in_progress, pickets, signs, trail }
import ./round { known_markets }
import ./samples { game_key }
import ./steps { call_out, follow_hints, type_keys }

with test_tabs

test "the map keeps the best result on each street, and opens any of them" {
  tab = open_tab("/#street-2")
  call_out(tab, "OAE")
  tab.visit("/#street-1")
  call_out(tab, "UO")
  tab.click("Start over")
  call_out(tab, "UAAUO")
  tab.reload()
  tab.click("Streets")
  expect tab.texts(css("#total")) == ["You have 6 of the town’s 36 stars."]
  expect [1, 2, 3].map(n => tab.count(css("a[href='#street-{n}'] .earned"))) == [3, 3, 0]
  tab.click(css("strong", text: "7. Larder Walk"))
  expect tab.count(css("dialog")) == 0
  expect signs(tab) == "BRAID/BETTER/JIM/PAIRS"
}

test "keys don't reach the street while the map is open" {
  tab = open_tab("/")
  tab.click("Streets")
  tab.press("u")
  tab.press("escape")
  tab.press("o")
  expect trail(tab) == "O"
}

test "today's market goes by the player's own date" {
  (early, late) = (open_blank_tab(), open_blank_tab(browser: "far away"))
  early.set_time_zone("Pacific/Pago_Pago")
  late.set_time_zone("Pacific/Kiritimati")
  for tab in [early, late] {
    tab.visit("/")
    tab.click("Streets")
    tab.click(css("strong", text: "Today’s market"))
    expect tab.texts(css("#score")) == ["0 walkouts · par 5"]
  }

  expect early.address().starts_with("/#day-") and early.address() < late.address()
}

// The other tests of the market run as native code, and this one runs what players get.
test "a date has the same market in a browser, whatever its time zone and language" {
  set_time_limit(120s)
  (zone, language) = each(("Pacific/Pago_Pago", "en"), ("Pacific/Kiritimati", "tr"))
  tab = open_blank_tab()
  tab.set_time_zone(zone)
  tab.set_language(language)
  for (date, _, garbled, line) in known_markets {
    tab.visit("/#day-{date}")
    expect (signs(tab), pickets(tab)) == (garbled.replace(" ", ""), line)
  }
}

test "a street is listed as in progress while it has a walkout and isn't won" {
  tab = open_tab("/#street-4")
  type_keys(tab, "ai")
  tab.visit("/#street-2")
  type_keys(tab, "oae")
  tab.visit("/#street-3")
  tab.press("h")
  tab.visit("/#street-1")
  tab.press("o")
  tab.click("Streets")
  expect listed_in_progress(tab)
    == ["1. Serif Lane: In progress, 1 walkout", "4. Elevenses Street: In progress, 2 walkouts"]

  // The open list follows another tab.
  other = open_tab("/#street-4")
  type_keys(other, "zz")
  expect listed_in_progress(tab) == ["1. Serif Lane: In progress, 1 walkout"]
}

test "a game that would start afresh isn't listed as in progress" {
  tab = open_blank_tab()
  games = [
    ("street-1", forged("O")),
    ("street-2", forged("UA")),
    ("street-13", forged("A")),
    ("day-2027-03-23", forged("A").replace(`"A"`, `"I"`)),
    ("day-2027-02-30", forged("A")),
  ]
  for (fragment, text) in games { tab.store(:local, game_key(fragment), text) }
  tab.visit("/")
  tab.click("Streets")
  expect listed_in_progress(tab) == ["1. Serif Lane: In progress, 1 walkout"]
}

test "other days' markets are listed by date while they're in progress, and today's only once" {
  tab = open_tab("/#day-2027-03-24")
  expect follow_hints(tab) == 5

  // The tests' clock starts on 2027-03-01.
  for date in ["2027-01-08", "2027-03-23", "2027-03-01"] {
    tab.visit("/#day-{date}")
    tab.press("u")
    if tab.is_disabled("Undo") { tab.press("a") }
  }

  tab.click("Streets")
  expect listed_in_progress(tab) == [
    "Today’s market: In progress, 1 walkout",
    "Market, 2027-03-23: In progress, 1 walkout",
    "Market, 2027-01-08: In progress, 1 walkout",
  ]
  tab.click(css("strong", text: "Market, 2027-03-23"))
  expect (signs(tab), pickets(tab)) == ("JAONS/CEPS/BUETS/BALLS", "AUUU")
}
