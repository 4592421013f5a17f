expect tidy("  fish \t&\n chips ") == "FISH & CHIPS"
expect tidy("cafe\u{301}\u{a0}noir") == "CAFÉ NOIR"
expect signs_of(letters_of(["RED WINE", "TEA"])) == ["RED WINE", "TEA"]

test "signs need a vowel between them, and have to fit the street" {
  expect problem_with(["GYM", "TEA"]) is none
  expect problem_with(["A".repeat(20)]) is none
  expect problem_with(["A".repeat(21)]) is not none
  expect problem_with(["A", "B", "C", "D", "E"]) == "A street has room for 4 signs."
  expect problem_with([]) == "Write at least one sign."
  expect problem_with(["GYM"]) == "Nobody can walk out. Use an A, E, I, O or U."
}

test "whatever is typed, each phrase makes just one sign" (first: Text, second: Text) {
  signs: List<Text> = [tidy("{first}\n{second}"), tidy(second)]
  expect signs_of(letters_of(signs)) == signs
}

fn chars_with(property: Str) -> List<Char> {
  ranges = unicode.property_ranges(property) else panic("Unicode has that property")
  var found = List<Char>()
  for range in ranges.chunks(2) {
    for code in range[0]..=range[1] { found.push(Char(code)) }
  }

  found
}

test "any mark is refused on a letter that can walk out, and accepted on one that stays put" {
  letter = each("a", "e", "i", "o", "u", "o\u{200d}", "x", "é", "ẹ")
  for mark in chars_with("Mark").filter(mark => not unicode.is_default_ignorable(mark)) {
    sign = unicode.nfc("{tidy(letter)}{mark}")
    problem = problem_with(["TEA", "N{sign}NA"])
    expect (sign, problem is none) == (sign, not is_vowel(sign.chars.list()[0]))
    if problem is some(reason) { expect reason.contains("“{sign}”") }
  }
}

// Links with these have been sent, and nothing that shows is left behind.
test "what's joined to a vowel but isn't a visible mark doesn't get it refused" {
  expect problem_with([each("A\u{200d}", "A\u{fe0f}", "A🏽", "A🏽\u{331}", "\u{600}A")]) is none
}

// These are by name, where the code goes by code point.
const right_to_left_scripts = """
  adlam arabic avestan chorasmian cypriot elymaic garay hanifi_rohingya hatran hebrew
  imperial_aramaic inscriptional_pahlavi inscriptional_parthian kharoshthi lydian mandaic manichaean
  mende_kikakui meroitic_cursive meroitic_hieroglyphs nabataean nko old_hungarian old_north_arabian
  old_sogdian old_south_arabian old_turkic old_uyghur palmyrene phoenician psalter_pahlavi samaritan
  sidetic sogdian syriac thaana yezidi
  """

test "a letter is refused just when its script runs right to left" {
  set_time_limit(120s)
  names = right_to_left_scripts.words().list()
  backward = Set.of(names.flat_map(name => chars_with(name)))

  // Several of those scripts share the tatweel, which stretches a word.
  for letter in chars_with("Letter") {
    problem = problem_with(["TEA", "A {letter}"])
    expect (letter, problem is not none) == (letter, backward.has(letter) or letter == '\u{640}')
    if problem is some(reason) { expect reason.contains("painted left to right") }
  }
}

// Links with these have been sent, and they aren't letters.
expect problem_with(["A ٣ ₪ ؟ \u{200f}"]) is none
