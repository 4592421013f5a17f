// Helpers that read the drawing as a person would, by where each letter is on the screen.
import test_tabs { BoundingBox, BrowserTab, css, wait }

data Drawn { text: Text, x: F64, y: F64 }

// The signs without their spaces, as in "HOTDOGS/BOATS".
pub fn signs(tab: BrowserTab) -> Text { on_boards(tab, ".consonant, .figure .letter") }

// Whatever matches `selector` on each board, in reading order.
pub fn on_boards(tab: BrowserTab, selector: Str) -> Text {
  letters = drawn(tab, selector)
  boards(tab).map(board => read_board(board, letters)).join("/")
}

// The boards a row at a time, from the top and from the left, whatever order they're drawn in.
pub fn boards(tab: BrowserTab) -> List<BoundingBox> {
  found = tab.bounding_boxes(css(".pinstripe"))
  found.sorted_by(
    board => (
      found.count(above => above.y + above.height < board.y),
      board.x.to_int_clamped(0, 9999),
    )
  )
}

pub fn pickets(tab: BrowserTab) -> Text {
  curb = tab.bounding_box(css(".curb")).y
  spell(drawn(tab, ".figure .letter").filter(letter => letter.y > curb))
}

// Calls each vowel out, and waits for everyone to settle.
pub fn call_out(tab: BrowserTab, vowels: Str) {
  tab.set_frame_rate(5)
  for vowel in vowels.chars { tab.click("Call out {vowel}") }
  wait(3s)
}

fn read_board(board: BoundingBox, letters: [Drawn]) -> Text {
  across = letters.filter(letter => board.x < letter.x < board.x + board.width)
  between_lines = board.y + board.height * 0.4
  top = across.filter(letter => board.y < letter.y <= between_lines)
  bottom = across.filter(letter => between_lines < letter.y < board.y + board.height)
  spell(top) + spell(bottom)
}

fn spell(letters: [Drawn]) -> Text {
  letters.sorted_by(letter => letter.x.to_int_clamped(0, 9999)).map(letter => letter.text).join("")
}

fn drawn(tab: BrowserTab, selector: Str) -> List<Drawn> {
  texts = tab.texts(css(selector))
  var found = List<Drawn>()
  for index, box in tab.bounding_boxes(css(selector)) {
    found.push(Drawn {
      text: texts[index],
      x: box.x + box.width / 2.0,
      y: box.y + box.height / 2.0,
    })
  }

  found
}
