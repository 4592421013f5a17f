import test_tabs { BoundingBox, BrowserTab, css, open_tab, wait }
import ./attempt { forged }
import ./challenge { largest_challenge }
import ./reading {
  everything_stored, is_inside, listed_in_progress, names_from_friends, pickets, signs, standing,
  trail,
}
import ./samples {
  address_of, game_key, long_win, result_address, secret_code, secret_street, street_2_after_o,
}
import ./steps {
  address_in, call_out, follow, follow_hints, passed_link, shared_link, type_keys, watch_anyway,
}

with test_tabs

test "a friend who opens a shared result watches the game that was sent" {
  set_time_limit(120s)
  tab = open_tab("/#street-2")
  call_out(tab, "AEOA")
  expect not tab.is_visible("Share my result")
  call_out(tab, "E")
  tab.reload()
  link = shared_link(tab)
  expect link.starts_with("http") and link.ends_with("/#result-street-2.QUVPQUU")

  friend = follow(link)
  expect friend.is_visible("A friend restored this street in 5 walkouts (par 3)")
  friend.click("Watch")
  friend.click("Watch anyway")
  for _ in 0..5 { friend.click("Next") }
  expect trail(friend) == "AEOAE"

  // What the friend sends back is their own game.
  friend.click("Stop watching")
  call_out(friend, "OAE")
  expect shared_link(friend).ends_with("/#result-street-2.T0FF")
}

test "a market's result opens that day's market, on any day" {
  set_time_limit(120s)
  tab = open_tab("/#day-2027-03-24")
  expect follow_hints(tab) == 5
  friend = follow(shared_link(tab))
  expect friend.texts(css("h2")) == ["Market, 2027-03-24"]
  expect (signs(friend), pickets(friend)) == ("BIETS/DOCKS/LAST&FEOND/CLUCKS", "EOUO")
  expect friend.is_visible("A friend restored this street in 5 walkouts (par 5)")
}

test "a result on a friend's street holds the street" {
  tab = open_tab(secret_street)
  call_out(tab, "IO")
  friend = follow(shared_link(tab))
  expect (signs(friend), friend.texts(css(".wish"))) == ("CIKE/TEO", ["C?KE", "TE?"])
  expect friend.is_visible("A friend restored this street in 2 walkouts (par 2)")
}

test "a win of 99 walkouts can be shared, and the page says that one of 100 can't" {
  set_time_limit(120s)
  tab = open_tab("/#street-1")
  tab.store(:local, game_key("street-1"), forged(long_win(31, "")))
  tab.reload()
  call_out(tab, "OAUAOU")
  expect not tab.has_text(css(".notice"), "shared")
  expect follow(shared_link(tab)).is_visible("A friend restored this street in 99 walkouts (par 2)")

  type_keys(tab, "zzzzzz")
  call_out(tab, "UAAOAUO")
  expect tab.texts(css("#score")) == ["100 walkouts · par 2"] and tab.is_disabled("Share my result")
  expect tab.has_text(css(".notice"), "A win of over 99 walkouts can’t be shared.")
}

test "a win's buttons fit beside the other controls, on any screen" {
  set_time_limit(120s)
  (address, walkouts) = each((secret_street, "IO"), ("/#street-1", "UAAUAAUAAOU"))
  tab = open_tab(address)
  call_out(tab, walkouts)
  for (width, height) in [
    (320, 640), (390, 800), (667, 375), (770, 900), (1030, 800), (1110, 800),
  ] {
    tab.resize(width, height)
    expect not tab.overflows_horizontally(css("html"))
    parts = tab.bounding_boxes(css(".result > *, #score, .tools button"))
    for index, part in parts {
      expect is_inside(part, tab.bounding_box(css(".dock")))
      expect not parts[..index].any(other => other.overlaps(part))
    }
  }
}

fn is_refused(tab: BrowserTab, reason: Str) -> Bool {
  tab.set_clipboard("untouched")
  before = everything_stored(tab)
  tab.click("Pass it on")
  tab.texts(css(".toast")).first()?.contains(reason) == true
    and (tab.copied(), tab.count(css("dialog")), everything_stored(tab)) == ("untouched", 0, before)
}

test "a friend finishes a street that's passed on, for stars outside the town's" {
  set_time_limit(120s)
  tab = open_tab("/#street-2")
  call_out(tab, "O")
  link = passed_link(tab)
  expect link.starts_with("http") and link.ends_with(street_2_after_o)

  friend = follow(link)
  friend.press("z")
  expect standing(friend) == ("BAATS/SACKS/CEPS", "OOO", "0 walkouts · par 2")
  expect friend.is_disabled("Undo")
  call_out(friend, "AE")
  result = shared_link(friend)
  friend.click("Streets")
  expect friend.count(css("#friends .earned")) == 3
  expect friend.texts(css("#total")) == ["You have 0 of the town’s 36 stars."]

  tab.visit(address_in(result))
  expect tab.is_visible("A friend restored this street in 2 walkouts (par 2)")
}

test "passing a street on isn't a move or a hint, and doesn't list it" {
  set_time_limit(120s)
  tab = open_tab("/#street-2")
  call_out(tab, "O")
  before = everything_stored(tab)
  _ = passed_link(tab)
  expect everything_stored(tab) == before
  if each(true, false) { tab.reload() }
  expect tab.address() == "/#street-2" and names_from_friends(tab) == []
  expect standing(tab) == ("BAATS/SACKS/CEPS", "OOO", "1 walkout · par 3")
  call_out(tab, "AE")
  expect tab.name_of(css(".result .stars")) == "3 of 3 stars"
}

test "what's passed on follows the latest walkout, even while it's still marching" {
  set_time_limit(120s)
  tab = open_tab("/#street-4")
  call_out(tab, "E")
  first = passed_link(tab)
  tab.click("Undo")
  call_out(tab, "A")
  tab.click("Call out I")
  wait(700ms)
  expect signs(tab) == "BENS/CHOPS/NTS/TOE"
  second = passed_link(tab)
  expect standing(follow(first)) == ("BANS/CHOPS/NITS/TOE", "UUE", "0 walkouts · par 5")
  expect standing(follow(second)) == ("BENS/CHOPS/NUTS/TOE", "UAI", "0 walkouts · par 2")
}

test "a secret street stays secret, and is listed beside the one that it came from" {
  set_time_limit(120s)
  tab = open_tab(secret_street)
  call_out(tab, "I")
  link = passed_link(tab)
  friend = follow(link)
  expect standing(friend) == ("CAKE/TEO", "AI", "0 walkouts · par 1")
  expect friend.texts(css(".wish")) == ["CAKE", "TE?"] and not friend.screen().contains("TEA")

  tab.visit(address_in(link))
  expect names_from_friends(tab) == ["CAKE · TEO", "CIKE · TEO"]
  tab.click("Streets")
  expect listed_in_progress(tab) == ["CIKE · TEO: In progress, 1 walkout"]
  expect not tab.has_text(css("#friends"), "TEA")
}

test "nothing is passed on before a walkout or after a win, and the page says why" {
  set_time_limit(120s)
  tab = open_tab("/#street-1")
  expect is_refused(tab, "until you’ve called a walkout")
  type_keys(tab, "oz")
  expect is_refused(tab, "until you’ve called a walkout")
  type_keys(tab, "ou")
  expect is_refused(tab, "This street is restored")
  wait(3s)
  expect is_refused(tab, "This street is restored")
}

test "nothing is passed on until I stop watching, and then it's my own street" {
  set_time_limit(120s)
  tab = open_tab("/#street-2")
  call_out(tab, "O")
  tab.visit("/#result-street-2.T0FF")
  watch_anyway(tab)
  tab.click("Next")
  expect is_refused(tab, "Stop watching first")
  tab.click("Stop watching")
  expect passed_link(tab).ends_with(street_2_after_o)
}

test "the page says if a street is wrecked or too tangled, and passes it on after an Undo" {
  set_time_limit(120s)
  (address, walkouts, reason) = each(
    ("/#street-3", "OO", "can’t be restored from here"),
    (address_of(largest_challenge()), "OI", "too tangled to check"),
  )
  tab = open_tab(address)
  call_out(tab, walkouts)
  expect is_refused(tab, reason)
  tab.click("Undo")
  wait(3s)
  friend = follow(passed_link(tab))
  expect (signs(friend), pickets(friend)) == (signs(tab), pickets(tab))
}

test "Pass it on fits with the other controls, and what it says covers none of them" {
  set_time_limit(120s)
  address = each("/#street-1", result_address("friend-{secret_code}", "IO"))
  tab = open_tab(address)
  tab.store(:local, game_key("street-1"), forged(long_win(34, "")))
  tab.reload()
  tab.click("Pass it on")
  for (width, height) in [
    (320, 568), (375, 667), (470, 800), (568, 320), (667, 375), (850, 900), (1030, 800),
    (1250, 800),
  ] {
    tab.resize(width, height)
    screen = BoundingBox { x: 0.0, y: 0.0, width: F64(width), height: F64(height) + 0.5 }
    parts = tab.bounding_boxes(css(".call, #score, .trail li, .tools button, .toast"))
    expect tab.count(css(".toast")) == 1 and not tab.overflows_horizontally(css("html"))
    for index, part in parts {
      expect is_inside(part, screen) and not parts[..index].any(other => other.overlaps(part))
    }
  }
}
