// What a sign may say.
import unicode
import ./ink { inked, is_invisible }
import ./spelling { letters_of }
import ./street { is_vowel }

// These are as much as the drawing has room for.
pub const max_signs = 4
pub const max_sign_length = 20

// The most code points that one character may be made of.
const max_character_size = 20

// Signs are painted in capitals, with one space between words, and with nothing that doesn't show.
pub fn tidy(phrase: Str) -> Text {
  unicode.nfc(unicode.upper(inked(phrase))).words().list().join(" ")
}

// Says why these tidied signs can't make a street, or none if they can.
pub fn problem_with(signs: [Text]) -> Text? {
  if signs.is_empty() or signs.has("") { return "Write at least one sign." }
  if signs.size > max_signs { return "A street has room for {max_signs} signs." }

  characters = signs.flat_map(sign => characters_of(sign))
  if characters.first_where(text => text.char_count() > max_character_size) is some(text) {
    return "The character that starts with “{text.chars.list()[0]}” has {text.char_count()} code points, and a character has room for {max_character_size}."
  }

  if signs.first_where(sign => characters_of(sign).size > max_sign_length) is some(sign) {
    return "“{sign}” has {characters_of(sign).size} characters, and a sign has room for {max_sign_length}."
  }

  if letters_of(signs).first_where(runs_right_to_left) is some(letter) {
    return "Signs are painted left to right, and “{letter}” is from a script that runs right to left."
  }

  if characters.first_where(text => text.chars.any(is_vowel) and text.chars.any(is_mark))
      is some(vowel) {
    return "“{vowel}” would walk out and leave its mark behind. Write it without the mark."
  }

  if not letters_of(signs).any(is_vowel) { return "Nobody can walk out. Use an A, E, I, O or U." }
  none
}

// The characters that a reader sees, each of which may be several code points. Unicode joins a few
// things to a vowel that are plainly separate from it, such as a skin tone, so a vowel keeps only
// what clings to it. Wording that wasn't tidied may have some that don't show.
pub fn characters_of(sign: Str) -> List<Text> {
  claim every text in result { text.char_count() > 0 }

  var characters = List<Text>(), is_after_vowel = false
  for cluster in unicode.graphemes(sign) {
    for at, point in cluster.chars.list() {
      is_joined = if is_after_vowel {
        clings_to_vowel(point)
      } else {
        at > 0 and not is_vowel(point)
      }

      if is_joined {
        characters[characters.size - 1].push_char(point)
      } else {
        characters.push("{point}")
        is_after_vowel = is_vowel(point)
      }
    }
  }

  characters
}

// Not all that's invisible clings: a control character doesn't, nor do U+FFF9 to U+FFFC. Links
// depend on that, since a link's characters are counted as they stand. With `is_invisible` here,
// some that have been sent would stop opening, and some that are refused would open.
fn clings_to_vowel(point: Char) -> Bool { is_mark(point) or unicode.is_default_ignorable(point) }

// An accent or the like. Unicode's invisible marks don't count, since they can't be left behind.
fn is_mark(point: Char) -> Bool {
  unicode.mark_category(point) is not none and not is_invisible(point)
}

// Unicode keeps these ranges for such scripts, including any that it has yet to add.
fn runs_right_to_left(letter: Char) -> Bool {
  unicode.is_letter(letter)
    and letter is '\u{590}'..='\u{8ff}' | '\u{fb1d}'..='\u{fdff}' | '\u{fe70}'..='\u{feff}'
      | '\u{10800}'..='\u{10fff}' | '\u{1e800}'..='\u{1efff}'
}
