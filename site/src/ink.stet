// Which of a text's code points make a difference to what a reader sees.
import unicode

// Pictographs include the emoji that are yet to come.
const emoji = ranges_of(["Emoji", "Extended_Pictographic"])

// The letters that Hangul's syllables are built from.
const jamo = [0x1100, 0x11ff]

// What's plain has no variants, and what's unjoined has no joined forms. Anything else may have.
const plain = ranges_of(["ASCII", "Latin", "Greek", "Cyrillic", "Inherited"])
const unjoined = plain + ranges_of(["Common", "Han", "Hiragana", "Katakana", "Hangul"])

// Each pair of numbers is the first and last code point of a range.
fn ranges_of(properties: [Str]) -> List<Int> {
  properties.flat_map(name => unicode.property_ranges(name) else panic("Unicode has that property"))
}

fn is_among(point: Char?, ranges: [Int]) -> Bool {
  code = Int(point else return false)
  ranges.chunks(2).any(range => range is [first, last] and first <= code <= last)
}

// Whether any of the text takes room, as a space does. This spells out what's invisible on purpose,
// so that claims don't follow a slip in `is_invisible`.
pub spec fn shows(text: Str) -> Bool {
  any point in text.chars.list() {
    point.is_space()
      or not (unicode.is_default_ignorable(point)
        or point <= '\u{1f}'
        or '\u{7f}' <= point <= '\u{9f}'
        or '\u{fff9}' <= point <= '\u{fffc}')
  }
}

pub fn takes_room(text: Str) -> Bool {
  text.chars.any(point => is_blank(point) or not is_invisible(point))
}

// The text with a plain space for each blank, and with nothing invisible but what shapes a visible
// character. So nothing that's left can change the order that it reads in.
pub fn inked(text: Str) -> Text {
  // The prover can't show that `unicode.graphemes` goes through the whole text.
  tested claim (result != "") == shows(text)
  claim never panics

  var shown = ""
  for character in unicode.graphemes(without_shapeless(text)) {
    for point in without_idle_shapers(character.chars.list()) { shown.push_char(point) }
  }

  shown
}

// Drops what's invisible and can't shape anything, and makes each blank a plain space. This comes
// before the text is split into characters, since what's dropped may have come between their parts.
fn without_shapeless(text: Str) -> Text {
  var kept = ""
  for point in text.chars {
    if is_blank(point) {
      kept.push(' ')
    } else if not is_invisible(point) or role_of(point) is not none {
      kept.push_char(point)
    }
  }

  kept
}

// Drops the parts of one character that could shape something, but don't where they stand.
fn without_idle_shapers(points: [Char]) -> List<Char> {
  if points.all(is_invisible) { return [] }

  var kept = List<Char>()
  for at, point in points {
    if role_of(point) is some(role) and not shapes(role, kept, points[at + 1..]) { continue }
    kept.push(point)
  }

  kept
}

// U+2800 is braille's space.
fn is_blank(point: Char) -> Bool { point.is_space() or point == '\u{2800}' }

// This is what "invisible" means everywhere. The ranges are the control characters, and those that
// mark a note or a picture's place.
pub fn is_invisible(point: Char) -> Bool {
  unicode.is_default_ignorable(point)
    or point is '\u{0}'..='\u{1f}' | '\u{7f}'..='\u{9f}' | '\u{fff9}'..='\u{fffc}'
}

// The ways that an invisible code point can shape a visible character.
type Role = joiner | non_joiner | emoji_style | variant | flag_tag | hangul_filler

table role_of(point: Char) -> Role? {
  '\u{200d}'                            => :joiner
  '\u{200c}'                            => :non_joiner
  '\u{fe0e}' or '\u{fe0f}'              => :emoji_style
  '\u{fe00}'..='\u{fe0d}'               => :variant
  '\u{e0100}'..='\u{e01ef}'             => :variant
  '\u{180b}'..='\u{180d}' or '\u{180f}' => :variant
  '\u{e0020}'..='\u{e007f}'             => :flag_tag
  '\u{115f}' or '\u{1160}'              => :hangul_filler
  else                                  => none
}

// `before` and `after` are the parts of the same character on either side.
fn shapes(role: Role, before: [Char], after: [Char]) -> Bool {
  base =
    before.last_where(point => not is_invisible(point) and unicode.mark_category(point) is none)
  is_joinable = base is some(letter)
    and unicode.is_letter(letter)
    and not is_among(letter, unjoined)
    and before.last() is not some('\u{200c}' | '\u{200d}')
  match role {
    :joiner => is_joinable or (is_among(base, emoji) and is_among(after.first(), emoji))
    :non_joiner => is_joinable
    :emoji_style => is_among(before.last(), emoji)
    :variant => before.last() is some(last) and not is_invisible(last) and not is_among(last, plain)
    :flag_tag => base == '🏴' and before.last() != '\u{e007f}'
    :hangul_filler => is_among(base, jamo) or is_among(after.first(), jamo)
  }
}
