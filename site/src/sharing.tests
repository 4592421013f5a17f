import test_tabs { BrowserTab, css, open_tab }
import ./attempt { forged }
import ./friends { secret_street }
import ./link { long_win }
import ./reading { call_out, is_inside, pickets, signs }

with test_tabs

// Opens the link in another browser.
fn follow(link: Str) -> BrowserTab { open_tab("/#{link.cut('#').1 else ""}", browser: "friend") }

fn shared_link(tab: BrowserTab) -> Text {
  tab.click("Share my result")
  tab.copied() else panic("nothing was copied")
}

test "a friend who opens a shared result watches the game that was sent" {
  set_time_limit(120s)
  tab = open_tab("/#street-2")
  call_out(tab, "AEOA")
  expect not tab.is_visible("Share my result")
  call_out(tab, "E")
  tab.reload()
  link = shared_link(tab)
  expect link.starts_with("http") and link.ends_with("/#result-street-2.QUVPQUU")

  friend = follow(link)
  expect friend.is_visible("A friend restored this street in 5 walkouts (par 3)")
  friend.click("Watch")
  friend.click("Watch anyway")
  for _ in 0..5 { friend.click("Next") }
  expect friend.texts(css(".trail li")).join("") == "AEOAE"

  // What the friend sends back is their own game.
  friend.click("Stop watching")
  call_out(friend, "OAE")
  expect shared_link(friend).ends_with("/#result-street-2.T0FF")
}

test "a market's result opens that day's market, on any day" {
  set_time_limit(120s)
  tab = open_tab("/#day-2027-03-24")
  tab.set_reduced_motion(true)
  for _ in 0..5 {
    tab.press("h")
    tab.click(css(".suggested"))
  }

  friend = follow(shared_link(tab))
  expect friend.texts(css("h2")) == ["Market, 2027-03-24"]
  expect (signs(friend), pickets(friend)) == ("BIETS/DOCKS/LAST&FEOND/CLUCKS", "EOUO")
  expect friend.is_visible("A friend restored this street in 5 walkouts (par 5)")
}

test "a result on a friend's street holds the street" {
  tab = open_tab(secret_street)
  call_out(tab, "IO")
  friend = follow(shared_link(tab))
  expect (signs(friend), friend.texts(css(".wish"))) == ("CIKE/TEO", ["C?KE", "TE?"])
  expect friend.is_visible("A friend restored this street in 2 walkouts (par 2)")
}

test "a win of 99 walkouts can be shared, and the page says that one of 100 can't" {
  set_time_limit(120s)
  tab = open_tab("/#street-1")
  tab.store(:local, "vowels-walk-out/game/street-1", forged(long_win(31, "")))
  tab.reload()
  call_out(tab, "OAUAOU")
  expect not tab.has_text(css(".notice"), "shared")
  expect follow(shared_link(tab)).is_visible("A friend restored this street in 99 walkouts (par 2)")

  for _ in 0..6 { tab.press("z") }
  call_out(tab, "UAAOAUO")
  expect tab.texts(css("#score")) == ["100 walkouts · par 2"] and tab.is_disabled("Share my result")
  expect tab.has_text(css(".notice"), "A win of over 99 walkouts can’t be shared.")
}

test "a win's buttons fit beside the other controls, on any screen" {
  set_time_limit(120s)
  (address, walkouts) = each((secret_street, "IO"), ("/#street-1", "UAAUAAUAAOU"))
  tab = open_tab(address)
  call_out(tab, walkouts)
  for (width, height) in [
    (320, 640), (390, 800), (667, 375), (770, 900), (1030, 800), (1110, 800),
  ] {
    tab.resize(width, height)
    expect not tab.overflows_horizontally(css("html"))
    parts = tab.bounding_boxes(css(".result > *, #score, .tools button"))
    for index, part in parts {
      expect is_inside(part, tab.bounding_box(css(".dock")))
      expect not parts[..index].any(other => other.overlaps(part))
    }
  }
}

data RefusingClipboard {}

RefusingClipboard is Copier {
  fn write(self, _text: Str) -> Copier.write { :refused }
}

test "if the browser won't copy the link, it's shown to copy by hand"
    with Copier = RefusingClipboard {} {
  tab = open_tab("/#street-2")
  call_out(tab, "OAE")
  tab.press_in("Share my result", "enter")
  expect tab.copied() is none and tab.is_focused(css("dialog input"))
  expect tab.value(css("dialog input")).ends_with("/#result-street-2.T0FF")
}
