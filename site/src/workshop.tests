import codec
import test_tabs { BrowserTab, css, open_blank_tab, open_tab }
import ./challenge { largest_wording }
import ./reading { contents_of_form, signs }
import ./steps { follow, follow_hints, order_signs, take_hint }

with test_tabs

test "a friend who opens the copied link gets the scramble shown, and restores the phrases" {
  tab = order_signs("  will you ", "marry me?")
  expect tab.has_text(css("#outcome"), "restored in 5 walkouts, and no fewer.")
  shown = tab.texts(css(".offer li")).join("/").replace(" ", "")
  tab.click("Copy link")
  expect tab.copied() == tab.value("Link")

  friend = follow(tab.value("Link"))
  expect signs(friend) == shown
  expect follow_hints(friend) == 5
  expect signs(friend) == "WILLYOU/MARRYME?"
}

test "the form's link for four full signs and a general strike opens as the scramble shown" {
  tab = open_tab("/")
  tab.click("Scramble for a friend")
  for index, sign in largest_wording { tab.type("Sign {index + 1}", sign.lower_ascii()) }
  tab.type("How much trouble", "general_strike")
  tab.click("Scramble")

  friend = follow(tab.value("Link"))
  expect signs(friend) == tab.texts(css(".offer li")).join("/").replace(" ", "")
  walkouts = follow_hints(friend)
  expect walkouts <= 7 and signs(friend) == largest_wording.join("/").replace(" ", "")
  expect tab.has_text(css("#outcome"), "restored in {walkouts} walkouts, and no fewer.")
}

test "a scramble is withdrawn as soon as the form no longer matches it" {
  tab = order_signs("tea", "cakes")
  expect tab.is_visible("Copy link")
  if each(true, false) {
    tab.type("Sign 3", "buns")
  } else {
    tab.type("How much trouble", "grumble")
  }

  expect not tab.is_visible("Copy link")
}

test "the secret switch applies to a link that's already made, and trying it keeps the form" {
  tab = order_signs("hats", "")
  tab.click("Make my friend guess the wording")
  link = tab.value("Link")
  tab.click("Try it")
  expect tab.texts(css(".wish")) == ["H?TS"]
  tab.click("Scramble for a friend")
  expect tab.value("Sign 1") == "hats" and tab.value("Link") == link
}

test "phrases that can't be scrambled get a reason and no link" {
  (phrase, reason) = each(
    (" ", "Write at least one sign."),
    ("why", "Nobody can walk out. Use an A, E, I, O or U."),
    (
      "a letter too long now",
      "“A LETTER TOO LONG NOW” has 21 characters, and a sign has room for 20.",
    ),
  )
  tab = order_signs("", phrase)
  expect tab.texts(css("#outcome")) == [reason]
}

test "a long word leaves Copy link within reach on a phone" {
  tab = order_signs("Congratulations!!!!!", "Mmmmmmmmmmmmmmmmm ok")
  tab.resize(360, 740)
  (button, panel) = (tab.bounding_box("Copy link"), tab.bounding_box(css("dialog")))
  expect button.x + button.width <= panel.x + panel.width
}

test "whatever is typed, the form's answer fits across a small phone" {
  set_time_limit(120s)
  tab = order_signs("tea", "")
  tab.resize(320, 640)

  // The longer ones are refused, and the reason quotes them.
  for letter in ["w", "n", "🎂"] {
    for length in [9, 14, 19, 20, 60] {
      tab.type("Sign 1", "o" + letter.repeat(length))
      tab.click("Scramble")
      expect tab.is_visible("Copy link") == (length < 20)
      expect not tab.overflows_horizontally(css("dialog"))
      panel = tab.bounding_box(css("dialog"))
      for part in tab.bounding_boxes(css("#outcome, #outcome *")) {
        expect panel.x <= part.x and part.x + part.width <= panel.x + panel.width
      }
    }
  }
}

test "a vowel that would walk out without its accent is refused, by name" {
  tab = order_signs("A\u{331}nna", "")
  expect tab.texts(css("#outcome"))
    == ["“A\u{331}” would walk out and leave its mark behind. Write it without the mark."]
  expect not tab.is_visible("Copy link")
}

test "an accented letter is accepted, and never moves" {
  (phrase, still, restored) = each(
    ("Cafe\u{301}", "CFÉ", "CAFÉ"),
    ("\u{1eb8}\u{301} ku ile", "\u{1eb8}\u{301}KL", "\u{1eb8}\u{301}KUILE"),
  )
  friend = follow(order_signs(phrase, "").value("Link"))
  places = friend.bounding_boxes(css(".consonant"))
  while not friend.is_disabled("Hint") {
    take_hint(friend)
    expect friend.texts(css(".consonant")).join("") == still
    expect friend.bounding_boxes(css(".consonant")) == places
  }

  expect signs(friend) == restored
}

test "Hebrew and Arabic are refused, since they'd be painted backward" {
  (phrase, letter) = each(("שלום Dan", "ש"), ("مرحبا Omar", "م"))
  tab = order_signs(phrase, "")
  expect tab.texts(css("#outcome"))
    == ["Signs are painted left to right, and “{letter}” is from a script that runs right to left."]
  expect not tab.is_visible("Copy link")

  tab.type("Sign 1", "Привет Anna")
  tab.click("Scramble")
  expect tab.is_visible("Copy link")
}

test "a heart counts as one character, on the sign and in a refusal" {
  heart = "\u{2764}\u{fe0f}"
  tab = order_signs("I {heart} you so very much!", "")
  expect tab.texts(css("#outcome"))
    == ["“I {heart} YOU SO VERY MUCH!” has 21 characters, and a sign has room for 20."]

  tab.type("Sign 1", "I {heart} you so very much")
  tab.click("Scramble")
  friend = follow(tab.value("Link"))
  _ = follow_hints(friend)
  expect signs(friend) == "I{heart}YOUSOVERYMUCH"
  expect friend.texts(css(".consonant")).count(text => text == heart) == 1
}

test "nineteen families fit on a sign beside a vowel" {
  set_time_limit(120s)
  family = "👨\u{200d}👩\u{200d}👧\u{200d}👦"
  friend = follow(order_signs("A" + family.repeat(19), "").value("Link"))
  expect friend.texts(css(".consonant")) == List.filled(19, "{family}")
  _ = follow_hints(friend)
  expect signs(friend) == "A" + family.repeat(19)
}

fn wording_in_link(tab: BrowserTab) -> Text {
  code = tab.value("Link").cut_text("#friend-").1 else panic("it has no code")
  (codec.from_base64(code) else panic("it isn't base64")).utf8_lossy().cut('|').0
}

test "an invisible character that's pasted in is dropped, and isn't counted" {
  set_time_limit(120s)
  tab = order_signs("tea", "")
  for phrase in [
    "Happy birth\u{ad}day Susan",
    "Happy birthday \u{200b}Susan",
    "\u{200e}Happy birthday Susan",
    "Happy birthday Susan\u{2060}",
    "Happy birthday \u{202a}Susan\u{202c}",
  ] {
    tab.type("Sign 1", phrase)
    tab.click("Scramble")
    expect wording_in_link(tab) == "HAPPY BIRTHDAY SUSAN"
    tab.type("Sign 1", phrase + "!")
    tab.click("Scramble")
    expect tab.texts(css("#outcome"))
      == ["“HAPPY BIRTHDAY SUSAN!” has 21 characters, and a sign has room for 20."]
  }
}

test "a phrase of nothing but an invisible character gets no shop" {
  expect wording_in_link(order_signs("Happy birthday", "\u{200b}")) == "HAPPY BIRTHDAY"
}

test "an emoji keeps its invisible parts in the link" {
  set_time_limit(120s)
  phrase = each(
    "I \u{2764}\u{fe0f} YOU SO VERY MUCH",
    "A" + "👨\u{200d}👩\u{200d}👧\u{200d}👦".repeat(19),
    "WALES 🏴\u{e0067}\u{e0062}\u{e0077}\u{e006c}\u{e0073}\u{e007f}",
  )
  expect wording_in_link(order_signs(phrase, "")) == phrase
}

test "a character of more than 20 code points is refused" {
  tab = order_signs("AX" + "\u{331}".repeat(20), "")
  expect tab.texts(css("#outcome"))
    == ["The character that starts with “X” has 21 code points, and a character has room for 20."]
}

test "the form keeps its phrases, its options and its link over a reload, until it's cleared" {
  tab = open_tab("/")
  tab.click("Scramble for a friend")
  tab.type("Sign 2", "Congratulations Anna")
  tab.type("How much trouble", "general_strike")
  tab.click("Make my friend guess the wording")
  tab.press_in("Sign 2", "enter")
  link = tab.value("Link")

  tab.reload()
  tab.click("Scramble for a friend")
  expect contents_of_form(tab) == (["", "Congratulations Anna", "", ""], "general_strike", true)
  expect tab.value("Link") == link

  tab.click("Clear")
  for _ in 0..2 {
    expect contents_of_form(tab) == (["", "", "", ""], "dispute", false)
    expect tab.count(css("#outcome")) == 0
    tab.reload()
    tab.click("Scramble for a friend")
  }
}

test "a kept form that's damaged offers no link, and can be used again" {
  tab = order_signs("hats", "")
  code = tab.value("Link").cut_text("#friend-").1 else panic("it has no code")
  text = tab.stored(:local, "vowels-walk-out-form") else panic("it wasn't kept")
  damaged = each(
    text[..20],
    text.replace(`"hats",""`, `"hats"`),
    text.replace(code, code[1..]),
    text.replace(code, codec.base64_url("HOTS|A|O|open")),
  )
  tab.store(:local, "vowels-walk-out-form", damaged)
  tab.reload()
  tab.click("Scramble for a friend")
  expect not tab.is_visible("Copy link")
  tab.type("Sign 4", "caps")
  tab.click("Scramble")
  expect tab.is_visible("Copy link")
}

test "the form works if the browser won't store anything" {
  tab = open_blank_tab()
  tab.set_storage_full(true)
  tab.visit("/")
  tab.click("Scramble for a friend")
  tab.type("Sign 1", "tea")
  tab.type("Sign 2", "cakes")
  tab.click("Scramble")
  expect contents_of_form(tab).0 == ["tea", "cakes", "", ""] and tab.is_visible("Copy link")
}
