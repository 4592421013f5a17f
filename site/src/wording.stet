// What a sign may say, and how signs become the street's one row of letters.
import unicode
import ./street { Street, Vowel, is_vowel }

// These are as much as the drawing has room for.
pub const max_signs = 4
pub const max_sign_length = 20

// Signs are painted in capitals, with one space between words.
pub fn tidy(phrase: Str) -> Text {
  capitals = unicode.nfc(unicode.upper(phrase)).chars.list()
  text_of(capitals.map(letter => if is_gap(letter) { ' ' } else { letter }))
    .words()
    .list()
    .join(" ")
}

fn is_gap(letter: Char) -> Bool { letter < ' ' or unicode.trim("{letter}").is_empty() }

// Says why these tidied signs can't make a street, or none if they can.
pub fn problem_with(signs: [Text]) -> Text? {
  if signs.is_empty() or signs.has("") { return "Write at least one sign." }
  if signs.size > max_signs { return "A street has room for {max_signs} signs." }
  if signs.first_where(sign => sign.char_count() > max_sign_length) is some(sign) {
    return "“{sign}” has {sign.char_count()} characters, and a sign has room for {max_sign_length}."
  }

  if not letters_of(signs).any(is_vowel) { return "Nobody can walk out. Use an A, E, I, O or U." }
  none
}

pub fn letters_of(signs: [Text]) -> List<Char> { signs.join("\n").chars.list() }

pub fn signs_of(letters: [Char]) -> List<Text> {
  text_of(letters).split('\n').list().map(sign => "{sign}")
}

pub fn text_of(letters: [Char]) -> Text {
  claim result.chars.list() == letters

  letters.map(letter => "{letter}").join("")
}

pub fn vowels_of(text: Str) -> List<Vowel> { vowels_among(text.chars.list()) }

pub fn vowels_among(letters: [Char]) -> List<Vowel> {
  letters.filter_map(letter => Vowel.of(letter))
}
