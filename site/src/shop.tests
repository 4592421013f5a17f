import test_tabs { BrowserTab, css, open_tab }
import ./reading { boards, is_inside, painted, runs_into, signs, street_of }

with test_tabs

// Says which letters are off their boards, and which run into each other.
fn blemishes(tab: BrowserTab) -> List<Text> {
  (letters, edges) = (painted(tab), boards(tab))
  var found = List<Text>()
  for index, letter in letters {
    if not edges.any(board => is_inside(letter.box, board)) {
      found.push("{letter.text} is off its board")
    }

    for other in letters[index + 1..] {
      if runs_into(letter.box, other.box) { found.push("{letter.text} runs into {other.text}") }
    }
  }

  found
}

test "the letters of street 12 stay apart, and on their boards" {
  (width, height) = each((1280, 800), (390, 800))
  tab = open_tab("/#street-12")
  tab.resize(width, height)
  expect blemishes(tab) == []
}

test "wide letters stay apart, and on their boards" {
  (width, height) = each((1280, 800), (390, 800))
  tab = open_tab(street_of(["WWW MMM ŒUVRE", "ЖЮЖЮ @ HOME"], 'I'))
  tab.resize(width, height)
  expect signs(tab) == "WWWMMMŒIVRI/ЖЮЖЮ@HIMI"
  expect blemishes(tab) == []
}
