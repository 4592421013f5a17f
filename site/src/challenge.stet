// A street for a friend, and the code that carries it in a link.
import codec
import ./puzzle { Puzzle }
import ./scrambler { Difficulty, max_par, max_pickets, scramble }
import ./street { Street, Vowel, is_vowel }
import ./wording { problem_with, signs_of, text_of, vowels_of }

// Only this file can build one, so the form can't offer a street that's beyond a link's limits.
pub type Challenge { pub readonly puzzle: Puzzle, pub readonly is_secret: Bool }
  claim fits_the_signs(@puzzle.goal)
  claim @puzzle.start.pickets.size <= max_pickets and @puzzle.par() <= max_par

fn fits_the_signs(goal: [Char]) -> Bool { problem_with(signs_of(goal)) is none }

// Returns none if the wording doesn't fit the signs, or if no scramble was found.
pub fn Challenge.scrambled(goal: [Char], difficulty: Difficulty, seed: Int) -> Challenge? {
  claim if result is some(challenge) {
    challenge.puzzle.goal == goal and challenge.puzzle.par() <= difficulty.par
  }

  if not fits_the_signs(goal) { return none }
  Challenge { puzzle: try scramble(goal, difficulty.par, seed), is_secret: false }
}

pub fn Challenge.with_secrecy(self, is_secret: Bool) -> Challenge {
  claim result.puzzle == @puzzle and result.is_secret == is_secret

  Challenge { ..self, is_secret }
}

// The wording, the vowels that are on the signs, the pickets, and whether it's a secret. The base64
// only keeps the link from spoiling the surprise.
pub fn Challenge.code(self) -> Text {
  start = @puzzle.start
  on_signs = text_of(start.letters.filter(is_vowel))
  pickets = start.pickets.map(picket => "{picket}").join("")
  mode = if @is_secret { "secret" } else { "open" }
  codec.base64_url("{text_of(@puzzle.goal)}|{on_signs}|{pickets}|{mode}")
}

// Anyone can write a code, so its street is solved again before it's offered.
pub fn Challenge.from_code(code: Str) -> Challenge? {
  bytes = try codec.from_base64(code)
  (rest, some(mode)) = (try bytes.utf8()).cut_last('|') else return none
  (street, some(line)) = rest.cut_last('|') else return none
  (wording, some(on_signs)) = street.cut_last('|') else return none

  (goal, pickets) = (wording.chars.list(), vowels_of(line))
  if mode is not "secret" | "open" { return none }
  if not fits_the_signs(goal) or pickets.size > max_pickets { return none }

  start = Street { letters: try with_vowels(goal, vowels_of(on_signs)), pickets }
  Challenge { puzzle: try Puzzle.checked(start, goal, max_par), is_secret: mode == "secret" }
}

// Returns none unless there's exactly one vowel for each place.
fn with_vowels(take letters: List<Char>, vowels: [Vowel]) -> List<Char>? {
  var unplaced = vowels.reversed()
  for edit letter in letters {
    if is_vowel(letter) { letter = try unplaced.pop() }
  }

  if unplaced.is_empty() { letters } else { none }
}
