import test_tabs { css, open_tab, wait }
import ./reading { everything_stored, names_from_friends, pickets, signs, trail }
import ./samples { result_address, secret_code }
import ./steps { call_out, press_next, type_keys, visitor, watch_anyway }

with test_tabs

const boast_of_five = "A friend restored this street in 5 walkouts (par 3)"
const warning = "Watching counts as a hint"

test "a result opens with my own game, and watching it costs a hint and earns nothing" {
  tab = visitor()
  expect (signs(tab), tab.texts(css("#score"))) == ("BAATS/SACKS/CEPS", ["1 walkout · par 3"])
  expect tab.is_visible(boast_of_five) and trail(tab) == "O"

  watch_anyway(tab)
  expect tab.is_visible("You’re watching a friend’s game")
  expect (signs(tab), pickets(tab), trail(tab)) == ("BOATS/SACKS/COPS", "AEO", "")
  press_next(tab, 2)
  expect (signs(tab), pickets(tab)) == ("BOATS/SOCKS/COPS", "AAE")
  expect tab.is_visible("Walkout 2 of 5: your friend called out E.")
  press_next(tab, 3)
  expect (signs(tab), trail(tab)) == ("BOOTS/SOCKS/CAPS", "AEOAE")
  expect tab.is_disabled("Next") and tab.count(css(".result")) == 0

  tab.click("Stop watching")
  expect signs(tab) == "BAATS/SACKS/CEPS" and tab.is_visible(boast_of_five)
  tab.click("Streets")
  expect tab.texts(css("#total")) == ["You have 0 of the town’s 36 stars."]
  tab.click("Close")
  call_out(tab, "AE")
  expect tab.name_of(css(".result .stars")) == "2 of 3 stars"
}

test "declining the warning costs nothing" {
  tab = visitor()
  before = everything_stored(tab)
  tab.click("Watch")
  expect tab.is_visible(warning) and not tab.has_text(css("dialog"), "wording")
  tab.press("a")
  if each(true, false) { tab.click("Not now") } else { tab.press("escape") }
  expect everything_stored(tab) == before
  call_out(tab, "AE")
  expect tab.name_of(css(".result .stars")) == "3 of 3 stars"
}

test "while I watch, my calls, Undo, Start over and Hint do nothing, by key or by click" {
  tab = visitor()
  watch_anyway(tab)
  press_next(tab, 2)
  before = (tab.screen(), everything_stored(tab))
  type_keys(tab, "aeiouzrh")
  figure = tab.bounding_boxes(css(".working .letter"))[0]
  stage = tab.bounding_box(css(".stage"))
  tab.point_at(
    css(".stage"),
    figure.x + figure.width / 2.0,
    figure.y + figure.height / 2.0 - stage.y,
  )
  tab.pointer_down()
  tab.pointer_up()
  wait(3s)
  expect (tab.screen(), everything_stored(tab)) == before and tab.count(css(".tag, .call")) == 0
  expect ["Undo", "Start over", "Hint"].all(tool => tab.is_disabled(tool))
  tab.click("Stop watching")
  expect trail(tab) == "O" and tab.count(css(".suggested")) == 0
}

test "Next sets off the usual march" {
  tab = open_tab(result_address("street-1", "UO"))
  watch_anyway(tab)
  tab.click("Next")
  wait(700ms)
  expect (signs(tab), pickets(tab)) == ("BTS/HOTS", "AAU")
}

test "stopping, reloading or leaving at any point brings my own game back, with the hint's cost" {
  set_time_limit(120s)
  tab = visitor()
  way_out = each("stop", "reload", "leave")
  for walkouts in [0, 2, 5] {
    watch_anyway(tab)
    for _ in 0..walkouts { tab.click("Next") }
    match way_out {
      "stop" => tab.click("Stop watching")
      "reload" => tab.reload()
      else => {
        tab.back()
        tab.forward()
      }
    }

    expect (signs(tab), trail(tab)) == ("BAATS/SACKS/CEPS", "O")
  }

  call_out(tab, "AE")
  expect tab.name_of(css(".result .stars")) == "2 of 3 stars"
}

test "with stars on the street, watching needs no warning and changes nothing" {
  tab = visitor()
  call_out(tab, "AE")
  before = everything_stored(tab)
  tab.click("Watch")
  press_next(tab, 5)
  tab.click("Stop watching")
  expect everything_stored(tab) == before
  expect tab.name_of(css(".result .stars")) == "3 of 3 stars"
}

test "watching doesn't mark down a game that's won, even if its stars have been lost" {
  tab = visitor()
  call_out(tab, "AE")
  tab.store(:local, "vowels-walk-out", none)
  watch_anyway(tab)
  tab.click("Stop watching")
  expect tab.name_of(css(".result .stars")) == "3 of 3 stars"
}

test "a warning doesn't follow me to another street" {
  tab = visitor()
  tab.click("Watch")
  expect tab.count(css("dialog")) == 1
  if each(true, false) { tab.back() } else { tab.visit(result_address("street-1", "UO")) }
  expect tab.count(css("dialog")) == 0 and not tab.is_visible(boast_of_five)
}

test "it can all be watched by keyboard" {
  tab = visitor()
  tab.press_in("Watch", "enter")
  tab.press_in("Watch anyway", "enter")
  for _ in 0..6 { tab.press("enter") }
  expect tab.is_visible("Walkout 5 of 5: your friend called out E, and the street was restored.")
  tab.press("tab")
  tab.press("enter")
  expect tab.is_focused("Watch") and trail(tab) == "O"
}

test "a result that isn't a legal win gets the usual notice" {
  tab = open_tab(result_address("street-2", each("OA", "UOAE", "OAEO", "")))
  expect tab.has_text(css(".toast"), "That link doesn’t lead")
  expect (tab.address(), tab.count(css(".banner"))) == ("/#street-1", 0)
  tab.visit(result_address("street-2", "OAE"))
  expect tab.is_visible("A friend restored this street in 3 walkouts (par 3)")
}

test "a result on a secret street is listed, keeps the secret, and warns that watching won't" {
  tab = open_tab(result_address("friend-{secret_code}", "IO"))
  expect names_from_friends(tab) == ["CIKE · TEO"]
  tab.click("Watch")
  expect tab.has_text(css("dialog"), "It also gives the secret wording away.")
  tab.click("Not now")
  expect tab.texts(css(".wish")) == ["C?KE", "TE?"] and not tab.screen().contains("TEA")
}

test "the street and the controls stay in view under the banner, whichever way a phone is held" {
  (width, height) = each((320, 640), (375, 667), (667, 375))
  tab = visitor()
  tab.resize(width, height)
  for is_watching in [false, true] {
    if is_watching { watch_anyway(tab) }
    dock = tab.bounding_box(css(".dock"))
    expect dock.y + dock.height <= F64(height) + 0.5 and not tab.overflows_horizontally(css("html"))
  }
}
