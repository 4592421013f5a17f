// Conversions between text, signs, the street's one row of letters, and vowels.
import ./street { Vowel }

pub fn letters_of(signs: [Text]) -> List<Char> { signs.join("\n").chars.list() }

pub fn signs_of(letters: [Char]) -> List<Text> {
  text_of(letters).split('\n').list().map(sign => "{sign}")
}

pub fn text_of(letters: [Char]) -> Text {
  claim result.chars.list() == letters

  letters.map(letter => "{letter}").join("")
}

pub fn spell(vowels: [Vowel]) -> Text {
  claim vowels_of(result) == vowels and not result.has('|')

  text_of(vowels.map(vowel => Char(vowel)))
}

pub fn vowels_of(text: Str) -> List<Vowel> { vowels_among(text.chars.list()) }

pub fn vowels_among(letters: [Char]) -> List<Vowel> {
  letters.filter_map(letter => Vowel.of(letter))
}

// Returns none if the text has anything but vowels.
pub fn only_vowels(text: Str) -> List<Vowel>? {
  if spell(vowels_of(text)) == text { vowels_of(text) } else { none }
}
