import ./scrambler { scramble }
import ./street { street }
import ./wording { letters_of, tidy }

fn from_text(text: Str) -> Challenge? { Challenge.from_code(codec.base64_url(text)) }

test "a code gives back its challenge" (phrase: Text, is_secret: Bool) {
  goal = letters_of([tidy("{phrase.first_bytes(6)}o"), "É|A 🎂"])
  challenge = Challenge { puzzle: scramble(goal, 2, 1) else panic("it has vowels"), is_secret }
  expect Challenge.from_code(challenge.code()) == challenge
}

test "a code that has been sent keeps working, but not if it's cut short" {
  code = "QkFUUwpIQVRTfFVPfEFPQXxvcGVu"
  expect Challenge.from_code(code)?.puzzle.start == street("BUTS\nHOTS", "AOA")
  for length in 0..code.size { expect Challenge.from_code(code[..length]) is none }
}

test "a forged code is refused if its street can't be restored or drawn" {
  expect from_text("HATS|O|A|open") is not none
  expect from_text("HATS|O|E|open") is none
  expect from_text("HATS|O||open") is none
  expect from_text("HATS|A|A|open") is none
  expect from_text("HATS|OO|A|open") is none
  expect from_text("HATS||A|open") is none
  expect from_text("HATS|O|AAAAAAAAA|open") is none
  expect from_text("HATS\nB\nC\nD\nF|O|A|open") is none
  expect from_text("HATS\n|O|A|open") is none
  expect from_text("HAT{"S".repeat(18)}|O|A|open") is none
}
