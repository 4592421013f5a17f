// Sets a sign's letters on its board. Every vowel is as wide as every other, so a walkout can't
// nudge a consonant.
import unicode
import ./street { is_vowel }

pub const board_width = 252.0
const board_height = 92.0
const vowel_width = 48.0
const line_height = 62.0
const max_scale = 1.15

// The middle of a letter, and how large it's drawn.
pub data Spot { x: F64, y: F64, scale: F64 }

// `at` is the position of the glyph's first character among the letters that it came from.
pub data Glyph { key at: Int, text: Text, spot: Spot }

// The sign on one line or two, whichever lets it be larger, around the middle of the board.
pub fn set_sign(sign: Str) -> List<Glyph> {
  glyphs = glyphs_of(sign)
  var lines: List<List<Glyph>> = [glyphs]
  for gap, glyph in glyphs {
    if glyph.text != " " { continue }
    broken: List<List<Glyph>> = [glyphs[..gap], glyphs[gap + 1..]]
    if scale_to_fit(broken) > scale_to_fit(lines) { lines = broken }
  }

  scale = scale_to_fit(lines)
  var placed = List<Glyph>()
  for row, line in lines {
    y = (F64(row) - F64(lines.size - 1) / 2.0) * line_height * scale
    var left = -line.sum(width_of) / 2.0
    for glyph in line {
      x = (left + width_of(glyph) / 2.0) * scale
      placed.push(Glyph { ..glyph, spot: Spot { x, y, scale } })
      left += width_of(glyph)
    }
  }

  placed
}

// Roughly how wide the text is, as a multiple of its font's size.
pub fn ems_wide(text: Str) -> F64 { glyphs_of(text).sum(width_of) / 50.0 }

// An emoji can be several characters, which have to be drawn together. A vowel is always alone,
// since it will walk away from any mark that's attached to it.
fn glyphs_of(sign: Str) -> List<Glyph> {
  var glyphs = List<Glyph>(), at = 0
  for cluster in unicode.graphemes(sign) {
    parts: List<Text> = if cluster.chars.any(is_vowel) {
      cluster.chars.list().map(letter => "{letter}")
    } else {
      [cluster]
    }

    for text in parts {
      glyphs.push(Glyph { at, text, spot: Spot { x: 0.0, y: 0.0, scale: 1.0 } })
      at += text.char_count()
    }
  }

  glyphs
}

fn scale_to_fit(lines: [List<Glyph>]) -> F64 {
  var scale = min(max_scale, board_height / (F64(lines.size) * line_height))
  for line in lines { scale = min(scale, board_width / line.sum(width_of)) }
  scale
}

fn width_of(glyph: Glyph) -> F64 {
  if glyph.text.chars.any(is_vowel) { return vowel_width }
  if glyph.text.chars.all(letter => letter is 'a'..='z') { return 25.0 }
  match glyph.text {
    " " | "'" | "’" | "“" | "”" | "." | "," | "!" | ":" => 20.0
    "M" | "W" => 48.0
    else => if unicode.display_width(glyph.text) > 1 { 56.0 } else { 37.0 }
  }
}
