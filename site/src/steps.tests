// Helpers that do what a player does. Those in reading.tests only look.
import test_tabs { BrowserTab, css, open_tab, wait }
import ./samples { result_address }

// Calls each vowel out, and waits for everyone to settle.
pub fn call_out(tab: BrowserTab, vowels: Str) {
  tab.set_frame_rate(5)
  for vowel in vowels.chars { tab.click("Call out {vowel}") }
  wait(3s)
}

pub fn type_keys(tab: BrowserTab, keys: Str) {
  for key in keys.chars { tab.press("{key}") }
}

// Asks for a hint and calls its vowel, with no march to wait for.
pub fn take_hint(tab: BrowserTab) {
  tab.set_reduced_motion(true)
  tab.click("Hint")
  tab.click(css(".suggested"))
}

// Takes hints until the street is won, and returns how many that took.
pub fn follow_hints(tab: BrowserTab) -> Int {
  var taken = 0
  while not tab.is_disabled("Hint") {
    take_hint(tab)
    taken += 1
  }

  taken
}

// A visitor who had called O on street 2, and then opened a friend's result there.
pub fn visitor() -> BrowserTab {
  tab = open_tab("/#street-2")
  call_out(tab, "O")
  tab.visit(result_address("street-2", "AEOAE"))
  tab
}

pub fn watch_anyway(tab: BrowserTab) {
  tab.click("Watch")
  tab.click("Watch anyway")
}

pub fn press_next(tab: BrowserTab, times: Int) {
  for _ in 0..times { tab.click("Next") }
  wait(3s)
}

pub fn order_signs(first: Str, third: Str) -> BrowserTab {
  tab = open_tab("/")
  tab.click("Scramble for a friend")
  tab.type("Sign 1", first)
  tab.type("Sign 3", third)
  tab.click("Scramble")
  tab
}

pub fn shared_link(tab: BrowserTab) -> Text {
  tab.click("Share my result")
  tab.copied() else panic("nothing was copied")
}

// The newest toast comes first.
pub fn passed_link(tab: BrowserTab) -> Text {
  tab.set_clipboard("")
  tab.click("Pass it on")
  expect tab.texts(css(".toast")).first()?.contains("Link copied.") == true
  tab.copied() else panic("nothing was copied")
}

// A copied link as a tab can visit it.
pub fn address_in(link: Str) -> Text { "/#{link.cut('#').1 else ""}" }

// Opens the link in another browser.
pub fn follow(link: Str) -> BrowserTab { open_tab(address_in(link), browser: "friend") }
