// Helpers that read the page. They read the drawing as a person would, by where each letter is on
// the screen.
import test_tabs { BoundingBox, BrowserTab, css, wait }

data Drawn { text: Text, x: F64, y: F64 }

// The signs without their spaces, as in "HOTDOGS/BOATS".
pub fn signs(tab: BrowserTab) -> Text { on_boards(tab, ".consonant, .figure .letter") }

// Whatever matches `selector` on each board, in reading order.
pub fn on_boards(tab: BrowserTab, selector: Str) -> Text {
  letters = drawn(tab, selector)
  boards(tab).map(board => read_board(board, letters)).join("/")
}

// The boards a row at a time, from the top and from the left, whatever order they're drawn in.
pub fn boards(tab: BrowserTab) -> List<BoundingBox> {
  found = tab.bounding_boxes(css(".pinstripe"))
  found.sorted_by(
    board => (
      found.count(above => above.y + above.height < board.y),
      board.x.to_int_clamped(0, 9999),
    )
  )
}

pub fn pickets(tab: BrowserTab) -> Text {
  curb = tab.bounding_box(css(".curb")).y
  spell(drawn(tab, ".figure .letter").filter(letter => letter.y > curb))
}

// The latest walkouts, as in "OAE".
pub fn trail(tab: BrowserTab) -> Text { tab.texts(css(".trail li")).join("") }

// The signs, the pickets and the score.
pub fn standing(tab: BrowserTab) -> (Text, Text, Text) {
  (signs(tab), pickets(tab), tab.texts(css("#score"))[0])
}

// The stars for a win, once its march is over.
pub fn stars_shown(tab: BrowserTab) -> Text {
  wait(3s)
  tab.name_of(css(".result .stars"))
}

pub fn names_from_friends(tab: BrowserTab) -> List<Text> {
  tab.click("Streets")
  names = tab.texts(css("#friends strong"))
  tab.click("Close")
  names
}

pub fn stars_from_friends(tab: BrowserTab) -> Int {
  tab.click("Streets")
  stars = tab.count(css("#friends .earned"))
  tab.click("Close")
  stars
}

// The name of each street that's listed as in progress, with what's said of it.
pub fn listed_in_progress(tab: BrowserTab) -> List<Text> {
  (names, notes) = (tab.texts(css("a:has(.progress) strong")), tab.texts(css(".progress")))
  List.filled_by(names.size, n => "{names[n]}: {notes[n]}")
}

pub fn contents_of_form(tab: BrowserTab) -> (List<Text>, Text, Bool) {
  (
    List.filled_by(4, n => tab.value("Sign {n + 1}")),
    tab.value("How much trouble"),
    tab.is_checked("Make my friend guess the wording"),
  )
}

pub fn everything_stored(tab: BrowserTab) -> List<(Text, Text?)> {
  tab.stored_keys(:local).map(key => (key, tab.stored(:local, key)))
}

pub data Painted { text: Text, box: BoundingBox }

// The room that each letter on the signs takes up. A vowel's includes its tile.
pub fn painted(tab: BrowserTab) -> List<Painted> {
  var letters = measured(tab, ".working .letter")
  for index, tile in tab.bounding_boxes(css(".working .tile")) {
    // A crooked tile's corners are rounded, so they stop this far short of its box.
    letters[index].box = around(letters[index].box, inset(tile, tile.width * 0.032))
  }

  letters + measured(tab, ".consonant").filter(letter => letter.box.width > 0.0)
}

// The browser rounds a letter's box out to whole pixels, so two that only meet may share one.
pub fn runs_into(one: BoundingBox, other: BoundingBox) -> Bool {
  inset(one, 0.5).overlaps(inset(other, 0.5))
}

pub fn is_inside(inner: BoundingBox, outer: BoundingBox) -> Bool {
  outer.x <= inner.x
    and inner.x + inner.width <= outer.x + outer.width
    and outer.y <= inner.y
    and inner.y + inner.height <= outer.y + outer.height
}

fn inset(box: BoundingBox, pixels: F64) -> BoundingBox {
  BoundingBox {
    x: box.x + pixels,
    y: box.y + pixels,
    width: box.width - 2.0 * pixels,
    height: box.height - 2.0 * pixels,
  }
}

fn around(one: BoundingBox, other: BoundingBox) -> BoundingBox {
  (x, y) = (min(one.x, other.x), min(one.y, other.y))
  BoundingBox {
    x,
    y,
    width: max(one.x + one.width, other.x + other.width) - x,
    height: max(one.y + one.height, other.y + other.height) - y,
  }
}

fn measured(tab: BrowserTab, selector: Str) -> List<Painted> {
  (texts, boxes) = (tab.texts(css(selector)), tab.bounding_boxes(css(selector)))
  List.filled_by(boxes.size, index => Painted { text: texts[index], box: boxes[index] })
}

fn read_board(board: BoundingBox, letters: [Drawn]) -> Text {
  across = letters.filter(letter => board.x < letter.x < board.x + board.width)
  between_lines = board.y + board.height * 0.4
  top = across.filter(letter => board.y < letter.y <= between_lines)
  bottom = across.filter(letter => between_lines < letter.y < board.y + board.height)
  spell(top) + spell(bottom)
}

fn spell(letters: [Drawn]) -> Text {
  letters.sorted_by(letter => letter.x.to_int_clamped(0, 9999)).map(letter => letter.text).join("")
}

fn drawn(tab: BrowserTab, selector: Str) -> List<Drawn> {
  measured(tab, selector).map(letter => Drawn {
    text: letter.text,
    x: letter.box.x + letter.box.width / 2.0,
    y: letter.box.y + letter.box.height / 2.0,
  })
}
