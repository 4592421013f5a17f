import test_tabs { BrowserTab, css, open_tab }
import ./reading { boards, is_inside, painted, runs_into, signs }
import ./samples { street_of }
import ./spelling { vowels_of }
import ./steps { call_out }
import ./wording { single_characters, tidy, unruly_characters }

with test_tabs

// Says which letters are off their boards, and which run into each other.
fn blemishes(tab: BrowserTab) -> List<Text> {
  (letters, edges) = (painted(tab), boards(tab))
  var found = List<Text>()
  for index, letter in letters {
    if not edges.any(board => is_inside(letter.box, board)) {
      found.push("{letter.text} is off its board")
    }

    for other in letters[index + 1..] {
      if runs_into(letter.box, other.box) { found.push("{letter.text} runs into {other.text}") }
    }
  }

  found
}

test "the letters of street 12 stay apart, and on their boards" {
  (width, height) = each((1280, 800), (390, 800))
  tab = open_tab("/#street-12")
  tab.resize(width, height)
  expect blemishes(tab) == []
}

test "wide letters stay apart, and on their boards" {
  (width, height) = each((1280, 800), (390, 800))
  tab = open_tab(street_of(["WWW MMM ŒUVRE", "ЖЮЖЮ @ HOME"], 'I'))
  tab.resize(width, height)
  expect signs(tab) == "WWWMMMŒIVRI/ЖЮЖЮ@HIMI"
  expect blemishes(tab) == []
}

test "a soft hyphen in a link that's been sent takes no room on the board" {
  tab = open_tab("/#friend-QklSVEhEQVl8T0F8SXxvcGVu")
  plain = painted(tab)
  tab.visit("/#friend-QklSVEjCrURBWXxPQXxJfG9wZW4")
  expect signs(tab) == "BORTHDAY"
  expect tab.bounding_boxes(css(".consonant")) == plain[2..].map(letter => letter.box)
  call_out(tab, "O")
  expect tab.has_text(css(".notice"), "Back to work")
}

test "a link that's been sent with an invisible sign keeps its blank shop" {
  tab = open_tab("/#friend-SEFQUFkgQklSVEhEQVkK4oCLfFVBSXxBVUlVfG9wZW4")
  expect (signs(tab), tab.texts(css("#score"))) == ("HUPPYBARTHDIY/", ["0 walkouts · par 5"])
  call_out(tab, "AIAIU")
  expect signs(tab) == "HAPPYBIRTHDAY/" and tab.has_text(css(".notice"), "Back to work")
}

// Each character is painted beside itself and beside a crooked vowel, on each line of a sign.
fn expect_room_for(characters: [Text]) {
  tab = open_tab("/")
  for row in characters.chunks(4) {
    wording = row.map(text => "{text}{text}A{text} {text}A{text}{text}")
    tab.visit(street_of(wording, 'O'))
    expect tab.texts(css(".consonant")).filter(text => not text.is_blank())
      == row.flat_map(text => List.filled(6, text))
    expect blemishes(tab) == []
  }
}

test "every Latin, Greek and Cyrillic capital and mark has room on a sign" {
  set_time_limit(180s)
  (first, last) = each(('!', '~'), ('¡', '¬'), ('®', 'ž'), ('Α', 'Ω'), ('Ѐ', 'Я'), ('–', '…'))
  typed = List.filled_by(Int(last) - Int(first) + 1, n => tidy("{Char(Int(first) + n)}"))
  expect_room_for(
    Set.of(typed).keys().filter(text => text.char_count() == 1 and vowels_of(text) == [])
  )
}

test "a character has room on a sign, however wide or tall the font makes it" {
  set_time_limit(120s)
  expect_room_for(unruly_characters + single_characters.filter(text => vowels_of(text) == []))
}

test "a full street of the largest characters stays on its boards" {
  (width, height) = each((1280, 800), (390, 800))
  widest = ["👨\u{200d}👩\u{200d}👧\u{200d}👦", "🎂\u{200d}".repeat(9) + "🎂", "W", "Ж"]
  tab = open_tab(street_of(widest.map(text => "A" + text.repeat(19)), 'O'))
  tab.resize(width, height)
  expect painted(tab).size == 80
  expect blemishes(tab) == []
}
