import ./spelling { signs_of, text_of }

expect tidy("  fish \t&\n chips ") == "FISH & CHIPS"
expect tidy("cafe\u{301}\u{a0}noir") == "CAFÉ NOIR"
expect signs_of(letters_of(["RED WINE", "TEA"])) == ["RED WINE", "TEA"]

test "signs need a vowel between them, and have to fit the street" {
  expect problem_with(["GYM", "TEA"]) is none
  expect problem_with(["A".repeat(20)]) is none
  expect problem_with(["A".repeat(21)]) is not none
  expect problem_with(["A", "B", "C", "D", "E"]) == "A street has room for 4 signs."
  expect problem_with([]) == "Write at least one sign."
  expect problem_with(["GYM"]) == "Nobody can walk out. Use an A, E, I, O or U."
}

test "whatever is typed, each phrase makes just one sign" (first: Text, second: Text) {
  signs: List<Text> = [tidy("{first}\n{second}"), tidy(second)]
  expect signs_of(letters_of(signs)) == signs
}

fn chars_with(property: Str) -> List<Char> {
  ranges = unicode.property_ranges(property) else panic("Unicode has that property")
  var found = List<Char>()
  for range in ranges.chunks(2) {
    for code in range[0]..=range[1] { found.push(Char(code)) }
  }

  found
}

// All that Unicode says has no look of its own, and the marks that word processors leave in text.
pub fn invisibles() -> List<Char> {
  chars_with("Default_Ignorable_Code_Point")
    + chars_with("Control").filter(control => not control.is_space())
    + ['\u{fff9}', '\u{fffa}', '\u{fffb}', '\u{fffc}']
}

// The sign with `point` put in at each place in turn.
pub fn with_one_more(sign: Str, point: Char) -> List<Text> {
  letters = sign.chars.list()
  List.filled_by(letters.size + 1, at => text_of(letters[..at] + [point] + letters[at..]))
}

test "any invisible character is dropped, wherever it's put in plain writing" {
  set_time_limit(120s)
  for point in invisibles() {
    expect (point, tidy(" {point}{point} ")) == (point, "")
    for phrase in with_one_more("e\u{301}'a Жw!", point) {
      expect (phrase, tidy(phrase)) == (phrase, "É'A ЖW!")
    }
  }
}

test "what shapes a visible character stays, and nothing that's pasted round it does" {
  shaped: List<Text> = [
    "7\u{fe0f}\u{20e3}",
    "☺\u{fe0e}",
    "🏳\u{fe0f}\u{200d}⚧\u{fe0f}",
    "👩🏽\u{200d}❤\u{fe0f}\u{200d}💋\u{200d}👨🏿",
    "🏴\u{e0067}\u{e0062}\u{e0073}\u{e0063}\u{e0074}\u{e007f}",
    "葛\u{e0100}",
    "∩\u{fe00}",
    "ᠠ\u{180b}",
    "क्\u{200d}ष",
    "क्\u{200c}ष",
    "ශ්\u{200d}රී",
    "ന്\u{200d}",
    "\u{115f}\u{1161}",
    "\u{1100}\u{1160}",
  ]
  for text in shaped + chars_with("Emoji").map(emoji => "{emoji}\u{fe0f}") {
    expect tidy("\u{200d}{text}\u{ad} \u{fe0f}A") == "{text} A"
  }

  expect tidy("\u{e0067}🎂\u{e0067}\u{200c}\u{200d} 🎂\u{200d}A") == "🎂 🎂A"
  expect tidy("\u{600}A\u{200d} \u{d4e}A\u{200d}") == "\u{600}A \u{d4e}A"
  expect tidy("ന്" + "\u{200d}\u{200c}".repeat(20)) == "ന്\u{200d}"
}

test "any mark is refused on a letter that can walk out, and accepted on one that stays put" {
  letter = each("a", "e", "i", "o", "u", "o\u{200d}", "x", "é", "ẹ")
  for mark in chars_with("Mark").filter(mark => not unicode.is_default_ignorable(mark)) {
    sign = unicode.nfc("{tidy(letter)}{mark}")
    problem = problem_with(["TEA", "N{sign}NA"])
    expect (sign, problem is none) == (sign, not is_vowel(sign.chars.list()[0]))
    if problem is some(reason) { expect reason.contains("“{sign}”") }
  }
}

// Links with these have been sent, and nothing that shows is left behind.
test "what's joined to a vowel but isn't a visible mark doesn't get it refused" {
  expect problem_with([each("A\u{200d}", "A\u{fe0f}", "A🏽", "A🏽\u{331}", "\u{600}A")]) is none
}

// It doesn't cling to the vowel, so the mark isn't the vowel's.
test "a control character between a vowel and a mark doesn't get a link refused" {
  expect problem_with([each("A\u{1}\u{331}", "A\u{fff9}\u{331}")]) is none
}

// These are by name, where the code goes by code point.
const right_to_left_scripts = """
  adlam arabic avestan chorasmian cypriot elymaic garay hanifi_rohingya hatran hebrew
  imperial_aramaic inscriptional_pahlavi inscriptional_parthian kharoshthi lydian mandaic manichaean
  mende_kikakui meroitic_cursive meroitic_hieroglyphs nabataean nko old_hungarian old_north_arabian
  old_sogdian old_south_arabian old_turkic old_uyghur palmyrene phoenician psalter_pahlavi samaritan
  sidetic sogdian syriac thaana yezidi
  """

test "a letter is refused just when its script runs right to left" {
  set_time_limit(120s)
  names = right_to_left_scripts.words().list()
  backward = Set.of(names.flat_map(name => chars_with(name)))

  // Several of those scripts share the tatweel, which stretches a word.
  for letter in chars_with("Letter") {
    problem = problem_with(["TEA", "A {letter}"])
    expect (letter, problem is not none) == (letter, backward.has(letter) or letter == '\u{640}')
    if problem is some(reason) { expect reason.contains("painted left to right") }
  }
}

// Links with these have been sent, and they aren't letters.
expect problem_with(["A ٣ ₪ ؟ \u{200f}"]) is none

// Anyone would count each of these as one character, whichever stands beside it.
pub const single_characters: List<Text> = [
  "A",
  "O\u{200d}",
  "W",
  "É",
  "\u{1eb8}\u{301}",
  "X" + "\u{331}".repeat(19),
  "कि",
  "각",
  "❤️",
  "7\u{fe0f}\u{20e3}",
  "👍🏽",
  "🇬🇧",
  "🏴\u{e0067}\u{e0062}\u{e0077}\u{e006c}\u{e0073}\u{e007f}",
  "👨\u{200d}👩\u{200d}👧\u{200d}👦",
]

// These are drawn wider or taller than the layout reckons. No font joins the cakes or has the flag,
// and a link may have small letters.
pub const unruly_characters: List<Text> = [
  "🎂\u{200d}".repeat(9) + "🎂",
  "🇦🇦",
  "‱",
  "Ǆ",
  "⟺",
  "m",
  "X" + "\u{30a}".repeat(19),
  "Ж" + "\u{325}".repeat(19),
  "ก" + "\u{e49}".repeat(19),
  "X\u{20dd}",
]

test "a sign holds 20 of what a reader counts, and a refusal gives the reader's number" (
  picks: [u8; 24],
) {
  for count in 1..=24 {
    sign = "E" + picks[1..count].map(n => single_characters[n % single_characters.size]).join("")
    shown = sign.replace("O\u{200d}", "O")
    refusal = "“{shown}” has {count} characters, and a sign has room for 20."
    expect problem_with([tidy(sign)]) == if count <= 20 { none } else { some(refusal) }
    expect (problem_with([sign]) is none) == (count <= 20)
  }
}

test "a character may have 20 code points, and no more" {
  (first, more) = each(("X", "\u{331}"), ("A", "\u{200d}"), ("🎂", "\u{fe0f}"))
  expect problem_with(["TEA", first + more.repeat(19)]) is none
  expect problem_with(["TEA", first + more.repeat(20)]) is not none
}

// Links have been sent with any 20 code points on a sign, tidied or not.
test "20 code points are refused only for a vowel's mark or a script that runs right to left" (
  points: [Char; 20],
) {
  sign = text_of(points).replace("\n", " ")
  if problem_with(["TEA", sign]) is some(reason) {
    expect reason.contains("leave its mark behind") or reason.contains("painted left to right")
  }
}
