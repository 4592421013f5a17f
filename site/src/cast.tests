// These read the picture by where things stand in it, and never by the order of a list.
import ./layout { Lot, lot_height, lot_width }
import ./march { March }
import ./spelling { letters_of, text_of, vowels_among }
import ./street { vowels }
import ./wording { problem_with, tidy }

// Letters of every width, with enough spaces that most long signs take two lines. The last few join
// up with their neighbors.
const alphabet = "AEIOUAEOBTMW!’字🎂     \u{331}\u{200d}\u{600}🇬".chars.list()

data Phrase { picks: [u8; 20], cut: u8 }
data Sample { phrases: [Phrase; 4], signs: u8, waiting: [u8; 8], pickets: u8, is_narrow: Bool }

// From one to four signs, of 1 to 20 characters.
fn Sample.wording(self) -> List<Text> {
  @phrases[@signs % 4..].map(phrase => {
    var letters = phrase.picks[phrase.cut % 20..].map(pick => alphabet[pick % alphabet.size])
    letters[phrase.picks[0] % letters.size] = vowels[phrase.cut % 5]
    tidy(text_of(letters))
  })
}

fn Sample.drawn(self) -> (Street, Layout) {
  letters = letters_of(@wording())
  pickets = @waiting[@pickets % 8..].map(pick => vowels[pick % 5])
  (Street { letters, pickets }, Layout(letters, pickets.size, @is_narrow))
}

fn down_then_across(x: F64, y: F64) -> (Int, Int) {
  ((y * 100.0).to_int_clamped(0, 999_999), (x * 100.0).to_int_clamped(0, 999_999))
}

// This is where shop.stet paints the pinstripe round a sign.
fn is_on_board(spot: Spot, lot: Lot) -> Bool {
  lot.x + 16.0 < spot.x < lot.x + 284.0 and lot.y + 10.0 < spot.y < lot.y + 108.0
}

// What's on each board, as a person would read it.
fn on_boards<T: Copy>(layout: Layout, items: [T], spot_of: fn(T) -> Spot) -> List<List<T>> {
  layout.lots.sorted_by(lot => down_then_across(lot.x, lot.y)).map(lot => {
    items
      .filter(item => is_on_board(spot_of(item), lot))
      .sorted_by(item => down_then_across(spot_of(item).x, spot_of(item).y))
  })
}

fn working(layout: Layout, actors: [Actor]) -> List<Actor> {
  on_boards(layout, actors.reversed(), actor => actor.pose.spot).flat_map(board => board)
}

fn picketing(layout: Layout, actors: [Actor]) -> List<Actor> {
  actors.reversed()
    .filter(actor => actor.pose.spot.y > layout.curb())
    .sorted_by(actor => down_then_across(actor.pose.spot.x, 0.0))
}

test "any street reads as it's worded, from left to right and top to bottom" (sample: Sample) {
  // A sample is within the limits, but for any mark that has landed on a vowel.
  expect problem_with(sample.wording().map(sign => sign.replace("\u{331}", "X"))) is none
  (street, layout) = sample.drawn()

  // They're reversed so that two in the same spot would be misread.
  boards = on_boards(layout, layout.glyphs().reversed(), glyph => glyph.spot)
  expect boards.map(board => board.map(glyph => glyph.text).join("").replace(" ", ""))
    == sample.wording().map(sign => sign.replace(" ", ""))
  for glyph in layout.glyphs() {
    expect text_of(street.letters[glyph.at..]).starts_with(glyph.text)
  }

  actors = at_rest(street, street.letters, layout)
  expect working(layout, actors).map(actor => actor.vowel) == vowels_among(street.letters)
  expect picketing(layout, actors).map(actor => actor.vowel) == street.pickets
}

test "the nth figure from the front of the line is the one that lands in the nth vacancy" (
  sample: Sample,
) {
  (before, layout) = sample.drawn()
  for vowel in vowels.filter(vowel => before.can_call(vowel)) {
    march = March { before, vowel }
    opening = march.actors(0.0, before.letters, layout)
    ending = march.actors(march.duration(), before.letters, layout)

    strikers = working(layout, opening).filter(actor => actor.vowel == vowel)
    var line = (picketing(layout, opening) + strikers).map(actor => actor.id)
    all_out = march.actors(march.fills_at(0), before.letters, layout)
    expect picketing(layout, all_out).map(actor => actor.id) == line

    var expected = List<Int>()
    for actor in working(layout, opening) {
      expected.push(if actor.vowel == vowel { line.remove(0) } else { actor.id })
    }

    expect working(layout, ending).map(actor => actor.id) == expected
    expect picketing(layout, ending).map(actor => actor.id) == line
  }
}

test "however many shops there are, each is in the picture, and clear of the one before" {
  layout = Layout(letters_of(List.filled(each(1..=4), "TEA")), 3, each(false, true))
  for number, lot in layout.lots {
    expect 0.0 <= lot.x <= layout.width - lot_width and 0.0 <= lot.y <= layout.curb() - lot_height
    earlier = layout.lots.get(number - 1) else continue
    if layout.is_narrow and number == 2 {
      expect lot.y >= earlier.y + lot_height
    } else {
      expect lot.y == earlier.y and lot.x >= earlier.x + lot_width
    }
  }
}
