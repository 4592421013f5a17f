import ./lettering { board_width }
import ./spelling { letters_of }
import ./street { is_vowel }
import ./wording { invisibles, single_characters, tidy, with_one_more }

fn spots(signs: [Text], is_narrow: Bool) -> List<Spot> {
  Layout(letters_of(signs), 3, is_narrow).glyphs().map(glyph => glyph.spot)
}

test "a letter's spot doesn't depend on which vowels are around it" {
  expect spots(["BIRD SEED", "WINE"], false) == spots(["BARD SAID", "WANU"], false)
}

test "no invisible character in a link moves a letter, wherever it stands" {
  set_time_limit(120s)
  sign = "WÉ'A TO BE!"
  plain = spots([sign], false)
  for point in invisibles() {
    expect (point, spots(["{point}"], false)) == (point, [])
    for linked in with_one_more(sign, point) {
      expect (linked, spots([linked], false)) == (linked, plain)
    }
  }
}

test "a long sign breaks at the space that leaves it largest" {
  heights = spots(["TO BE OR NOT TO BE"], false).map(spot => spot.y)
  expect heights.count(y => y == heights[0]) == "TO BE OR".size
}

test "every vowel has a glyph of its own, on its sign's board" (
  first: Text,
  second: Text,
  is_narrow: Bool,
) {
  letters = letters_of([tidy("{first}A"), tidy("E{second}"), "\u{600}O ❤️ U"])
  layout = Layout(letters, 3, is_narrow)
  expect layout.glyphs().count(glyph => is_vowel(letters[glyph.at])) == letters.count(is_vowel)
  for lot in layout.lots {
    middle = lot.x + lot_width / 2.0
    expect lot.glyphs.all(glyph => (glyph.spot.x - middle).abs() < board_width / 2.0)
  }
}

test "each character that a reader counts is painted whole, as one glyph" (picks: [u8; 19]) {
  characters = ["E"] + picks.map(n => single_characters[n % single_characters.size])
  layout = Layout(letters_of([characters.join("")]), 3, false)
  expect layout.glyphs().map(glyph => glyph.text)
    == characters.map(text => text.replace("O\u{200d}", "O"))
}

test "the line stays in order and in the picture, however many join it" {
  (pickets, strikers) = (each(1..=8), each(1, 3, 80))
  layout = Layout(letters_of(["HATS"]), pickets, each(false, true))
  places = List.filled_by(
    pickets + strikers,
    place => layout.place_in_line(F64(place), strikers: strikers).x,
  )
  for place in 1..places.size {
    expect 0.0 < places[place - 1] < places[place] < layout.width
  }
}
