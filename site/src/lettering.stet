// Sets a sign's letters on its board. Every vowel is as wide as every other, so a walkout can't
// nudge a consonant.
import ./ink { inked, shows, takes_room }
import ./street { is_vowel }
import ./wording { characters_of, max_sign_length }

pub const board_width = 252.0
const board_height = 92.0
const vowel_width = 48
const widest_glyph = 56
pub const line_height = 62.0

// No sign that's allowed has to be set smaller than this.
const min_scale = 0.2
const max_scale = 1.15

// The middle of a letter, and how large it's drawn.
pub data Spot { x: F64, y: F64, scale: F64 }

// `at` is the position of the glyph's first code point among the letters that it came from.
pub data Glyph { key at: Int, text: Text, spot: Spot }

// The width that's kept for the glyph, before it's scaled.
pub fn Glyph.room(self) -> F64 { F64(width_of(self)) }

// Whether each glyph is later in the wording than the one before, and at least `gap` to its right
// on the same line, or else at least `gap` lower.
pub spec fn is_in_reading_order(glyphs: [Glyph], gap: F64) -> Bool {
  every n in 1..glyphs.size {
    glyphs[n - 1].at < glyphs[n].at and reads_before(glyphs[n - 1].spot, glyphs[n].spot, gap)
  }
}

pub spec fn reads_before(one: Spot, next: Spot, gap: F64) -> Bool {
  (one.y == next.y and one.x + gap <= next.x) or one.y + gap <= next.y
}

// Whether a spot that's measured from the middle of a board is on it, give or take rounding.
pub spec fn is_on_the_board(spot: Spot) -> Bool {
  spot.x.abs() <= board_width / 2.0 + 1.0 and spot.y.abs() <= board_height / 2.0
}

// The sign on one line or two, whichever lets it be larger, around the middle of the board.
pub fn set_sign(sign: Str) -> List<Glyph> {
  claim result.size <= characters_of(sign).size
  claim if result.size <= max_sign_length {
    is_in_reading_order(result, 2.0) and every glyph in result { is_on_the_board(glyph.spot) }
  }

  glyphs = glyphs_of(sign)
  gap = best_break(glyphs) else return set_line(glyphs, 0.0, scale_to_fit(glyphs, 1))
  scale = scale_if_broken(glyphs, gap)
  drop = line_height / 2.0 * scale
  (top, bottom) = (set_line(glyphs[..gap], -drop, scale), set_line(glyphs[gap + 1..], drop, scale))

  // Each line is in order, and the second is lower than the first.
  prove if glyphs.size <= max_sign_length + 1 {
    is_in_reading_order(top, 2.0) and is_in_reading_order(bottom, 2.0) and -drop + 2.0 <= drop
  }

  top + bottom
}

// The space to break at, or none if the sign is largest on one line.
fn best_break(glyphs: [Glyph]) -> Int? {
  claim if result is some(gap) { 0 <= gap < glyphs.size }

  var best: Int? = none, largest = scale_to_fit(glyphs, 1)
  for gap, glyph in glyphs {
    if glyph.text == " " and scale_if_broken(glyphs, gap) > largest {
      (best, largest) = (gap, scale_if_broken(glyphs, gap))
    }
  }

  best
}

spec fn fits_the_board(line: [Glyph], scale: F64) -> Bool {
  line.size <= max_sign_length and is_legible(line.sum(width_of), scale)
}

spec fn is_legible(width: Int, scale: F64) -> Bool {
  0 <= width <= widest_glyph * max_sign_length
    and min_scale <= scale <= max_scale
    and F64(width) * scale <= board_width + 1.0
}

fn set_line(line: [Glyph], y: F64, scale: F64) -> List<Glyph> {
  claim result.size == line.size
  claim every n, glyph in result { glyph.at == line[n].at and identical(glyph.spot.y, y) }
  claim if fits_the_board(line, scale) {
    (every glyph in result { glyph.spot.x.abs() <= board_width / 2.0 + 1.0 })
      and (every n in 1..result.size { result[n - 1].spot.x + 2.0 <= result[n].spot.x })
  }

  offsets = offsets_of(line)
  prove every n in 0..line.size {
    if fits_the_board(line, scale) { scaled(offsets[n], scale).abs() <= board_width / 2.0 + 1.0 }
  }

  prove every n in 1..line.size {
    if fits_the_board(line, scale) {
      scaled(offsets[n - 1], scale) + 2.0 <= scaled(offsets[n], scale)
    }
  }

  List.filled_by(line.size, n => Glyph {
    ..line[n],
    spot: Spot { x: scaled(offsets[n], scale), y, scale },
  })
}

fn scaled(offset: Int, scale: F64) -> F64 { F64(offset) / 2.0 * scale }

// How far each glyph's middle is from the line's, doubled so that it's a whole number.
fn offsets_of(line: [Glyph]) -> List<Int> {
  claim result.size == line.size
  claim every offset in result { offset.abs() <= line.sum(width_of) }
  claim every n in 1..result.size { result[n - 1] + 40 <= result[n] }

  var offsets = List<Int>(), left = -line.sum(width_of)
  for glyph in line {
    offsets.push(left + width_of(glyph))
    left += 2 * width_of(glyph)
  }

  offsets
}

// Roughly how wide the text is, as a multiple of its font's size.
pub fn ems_wide(text: Str) -> F64 { F64(glyphs_of(text).sum(width_of)) / 50.0 }

spec fn painted(characters: [Text]) -> [Text] {
  characters.filter(character => shows(character)).map(character => inked(character))
}

// A link's wording may have invisible characters, which get no glyph and no room.
fn glyphs_of(sign: Str) -> List<Glyph> {
  // Every character that shows gets a glyph, in order, and nothing else does.
  claim result.map(glyph => glyph.text) == painted(characters_of(sign))
  claim result.size <= characters_of(sign).size
  claim every n in 1..result.size { result[n - 1].at < result[n].at }

  var glyphs = List<Glyph>(), at = 0
  for n, character in characters_of(sign) {
    invariant glyphs.map(glyph => glyph.text) == painted(characters_of(sign)[..n])

    if takes_room(character) {
      glyphs.push(Glyph { at, text: inked(character), spot: Spot { x: 0.0, y: 0.0, scale: 1.0 } })
    }

    at += character.char_count()
  }

  glyphs
}

fn scale_if_broken(glyphs: [Glyph], gap: Int) -> F64 {
  proved require 0 <= gap < glyphs.size
  claim if glyphs.size <= max_sign_length + 1 {
    fits_the_board(glyphs[..gap], result) and fits_the_board(glyphs[gap + 1..], result)
  }

  min(scale_to_fit(glyphs[..gap], 2), scale_to_fit(glyphs[gap + 1..], 2))
}

// How large a line can be, on a board that has this many `lines`.
fn scale_to_fit(line: [Glyph], lines: Int) -> F64 {
  claim if line.size <= max_sign_length and 1 <= lines <= 2 { fits_the_board(line, result) }

  tallest = min(max_scale, board_height / (F64(lines) * line_height))
  min(tallest, board_width / F64(max(line.sum(width_of), 1)))
}

fn width_of(glyph: Glyph) -> Int {
  claim 20 <= result <= widest_glyph

  if glyph.text.chars.any(is_vowel) { return vowel_width }
  if glyph.text.chars.all(letter => letter is 'a'..='z') { return 25 }
  match glyph.text {
    " " | "'" | "‘" | "’" | "." | "," | "!" | ":" => 20
    "“" | "”" => 26
    "M" | "W" | "Ŵ" | "Æ" | "Œ" | "Ĳ" | "@" | "%" => 48
    else => if glyph.text.chars.all(is_latin) { 37 } else { widest_glyph }
  }
}

// Anything else may be wide, so it's given the most room.
fn is_latin(letter: Char) -> Bool { letter is '!'..='~' | 'À'..='ž' }
