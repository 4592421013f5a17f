import ./samples { hardest_mess }
import ./scrambler { scramble }
import ./solver { shortest_within_effort }
import ./spelling { letters_of }
import ./street { street }
import ./wording { tidy }

// This street is at every limit: four signs of 20 characters, eight pickets, and par 7.
pub const largest_wording: List<Text> = [
  "HAPPY BIRTHDAY ZOË 🎂",
  "CRÊPES | CAFÉ | CHAT",
  "BRING A FORK & GLASS",
  "DON’T TELL MR SMUTS!",
]

pub const largest_scramble: List<Text> = [
  "HAPPY BORTHDUY ZEË 🎂",
  "CRÊPIS | CUFÉ | CHUT",
  "BRANG U FURK & GLASS",
  "DAN’T TULL MR SMUTS!",
]

pub fn largest_challenge() -> Challenge {
  start = street(largest_scramble.join("\n"), "OOEAIAUU")
  puzzle =
    Puzzle.within_par(start, letters_of(largest_wording), 7) else panic("OEIAOEU restores it")
  Challenge { puzzle, is_secret: false }
}

fn from_text(text: Str) -> Challenge? { Challenge.from_code(codec.base64_url(text)) }

test "a code gives back its challenge" (phrase: Text, is_secret: Bool) {
  goal = letters_of([tidy("{phrase.first_bytes(6)}o"), "É|A 🎂"])
  challenge = Challenge { puzzle: scramble(goal, 2, 1) else panic("it has vowels"), is_secret }
  expect Challenge.from_code(challenge.code()) == challenge
}

test "a code that has been sent keeps working, but not if it's cut short" {
  code = "QkFUUwpIQVRTfFVPfEFPQXxvcGVu"
  expect Challenge.from_code(code)?.puzzle.start == street("BUTS\nHOTS", "AOA")
  for length in 0..code.size { expect Challenge.from_code(code[..length]) is none }
}

test "a forged code is refused if its street can't be restored or drawn" {
  expect from_text("HATS|O|A|open") is not none
  expect from_text("HATS|O|E|open") is none
  expect from_text("HATS|O||open") is none
  expect from_text("HATS|A|A|open") is none
  expect from_text("HATS|OO|A|open") is none
  expect from_text("HATS||A|open") is none
  expect from_text("HATS|O|AAAAAAAAA|open") is none
  expect from_text("HATS\nB\nC\nD\nF|O|A|open") is none
  expect from_text("HATS\n|O|A|open") is none
  expect from_text("HAT{"S".repeat(18)}|O|A|open") is none
}

test "a street that's at every limit opens as it was sent" {
  sent = largest_challenge().with_secrecy(each(false, true))
  expect largest_wording.map(sign => sign.char_count()) == [20, 20, 20, 20]
  expect sent.puzzle.start.pickets.size == 8 and sent.puzzle.par() == 7
  expect Challenge.from_code(sent.code()) == sent
}

test "a code opens though its street takes more walkouts than any scramble" {
  expect from_text("PASTA\nCHEESE\nRED WINE\nSOUP|EOOOEIAEOA|EUE|open")?.puzzle.par() == 8
  expect from_text(hardest_mess)?.puzzle.par() == 14
}

test "a code is refused if its street is too tangled to check" {
  largest = largest_challenge()
  mess = largest.puzzle.start.after('A')
  expect shortest_within_effort(mess, largest.puzzle.goal) fails :too_tangled
  contents = Contents {
    ..largest.contents(),
    on_signs: vowels_among(mess.letters),
    pickets: mess.pickets,
  }

  expect Challenge.from_code(contents.encode()) is none
}

test "four full signs get a link that's safe in an address, and opens as it was sent" (
  picks: [u8; 72],
  difficulty: Difficulty,
  seed: u16,
  is_secret: Bool,
) {
  set_time_limit(120s)
  alphabet = "aeiouAEIOUbt|/#%?~é🎂字".chars.list()
  typed = picks.map(pick => alphabet[pick % alphabet.size])
  signs = List.filled_by(
    4,
    n => tidy("o{text_of(typed[n * 18..][..9])} {text_of(typed[n * 18..][9..18])}"),
  )
  expect signs.all(sign => sign.char_count() == 20)

  offered = Challenge.scrambled(letters_of(signs), difficulty, seed) else panic("it was refused")
  sent = offered.with_secrecy(is_secret)
  expect signs_of(sent.puzzle.goal) == signs
  expect sent.code().chars.all(c => c is 'A'..='Z' | 'a'..='z' | '0'..='9' | '-' | '_')
  expect Challenge.from_code(sent.code()) == sent
}

test "a street with the most code points gets the scramble that a search of all of it would find" {
  set_time_limit(120s)
  heavy = "X" + "\u{331}".repeat(19)
  goal = letters_of(["A", "E", "O", "U"].map(vowel => heavy.repeat(9) + vowel + heavy.repeat(10)))
  sent = Challenge.scrambled(goal, :grumble, 1) else panic("it was refused")
  expect sent.puzzle == scramble(goal, 3, 1)
  expect Challenge.from_code(sent.code()) == sent
}
