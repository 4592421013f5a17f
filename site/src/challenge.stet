// A street for a friend, and the code that carries it in a link.
import codec
import ./game { Game }
import ./puzzle { Puzzle, par_is_settled }
import ./scrambler { Difficulty, max_pickets, scramble }
import ./solver {
  Impasse, is_restorable, no_way_is_missed, only_vowels_are_restored, promised_reach,
}
import ./spelling { signs_of, spell, text_of, vowels_among, vowels_of }
import ./street { Street, Vowel, differ_only_in_vowels, is_vowel }
import ./wording { problem_with }

// Links were once limited to this par, and all of those must still open. Only a claim uses it.
const old_links_par = 7

// Only this file can build one, so the form can't offer a street that's beyond a link's limits.
pub type Challenge { pub readonly puzzle: Puzzle, pub readonly is_secret: Bool }
  claim fits_the_signs(@puzzle.goal)
  claim @puzzle.start.pickets.size <= max_pickets
  // Its link will open.
  claim @puzzle.par() <= promised_reach
    or puzzle_within_effort(@puzzle.start, @puzzle.goal) is not none

fn fits_the_signs(goal: [Char]) -> Bool { problem_with(signs_of(goal)) is none }

// `Puzzle.within_effort` for any street at all, with none in place of a reason.
fn puzzle_within_effort(start: Street, goal: [Char]) -> Puzzle? {
  claim if start.letters.size == goal.size
      and start.letters != goal
      and is_restorable(start, goal, old_links_par) {
    result is not none
  }

  claim if result is some(puzzle) { puzzle.start == start and puzzle.goal == goal }

  if start.letters.size != goal.size or start.letters == goal { return none }
  Puzzle.within_effort(start, goal) catch _ { none }
}

// Returns none if the wording doesn't fit the signs, or if no scramble was found.
pub fn Challenge.scrambled(goal: [Char], difficulty: Difficulty, seed: Int) -> Challenge? {
  claim if result is some(challenge) {
    challenge.puzzle.goal == goal and challenge.puzzle.par() <= difficulty.par
  }

  if not fits_the_signs(goal) { return none }

  // A street may have over a thousand code points that never move, and they'd only slow the search.
  outline = goal.filter(letter => is_vowel(letter) or letter == '\n')
  found = (try scramble(outline, difficulty.par, seed)).start
  start = Street { ..found, letters: try with_vowels(goal, vowels_among(found.letters)) }
  Challenge { puzzle: try Puzzle.within_par(start, goal, difficulty.par), is_secret: false }
}

// A street that starts where the game stands now.
pub fn Challenge.continuing(game: Game, is_secret: Bool) -> Challenge fails Impasse {
  proved require not game.is_won()

  // Every street that the page plays is within these limits.
  require fits_the_signs(game.puzzle.goal) and game.street().pickets.size <= max_pickets

  Challenge { puzzle: Puzzle.within_effort(game.street(), game.puzzle.goal), is_secret }
}

pub fn Challenge.with_secrecy(self, is_secret: Bool) -> Challenge {
  claim result.puzzle == @puzzle and result.is_secret == is_secret

  Challenge { ..self, is_secret }
}

// What a link holds: the wording, the vowels that are on the signs, the pickets, and whether it's a
// secret.
data Contents { goal: List<Char>, on_signs: List<Vowel>, pickets: List<Vowel>, is_secret: Bool }

pub fn Challenge.code(self) -> Text {
  claim never panics
  claim terminates

  @contents().encode()
}

pub fn Challenge.from_code(code: Str) -> Challenge? {
  claim never panics except ["deep recursion"]
  claim terminates

  (try Contents.decode(code)).checked()
}

pub data Glimpse { letters: List<Char>, is_secret: Bool }

// A code's starting signs, without the wait for its street to be solved.
pub fn glimpse_of(code: Str) -> Glimpse? {
  claim if Challenge.from_code(code) is some(opened) {
    result == (Glimpse { letters: opened.puzzle.start.letters, is_secret: opened.is_secret })
  }

  contents = try Contents.decode(code)
  letters = try with_vowels(contents.goal, contents.on_signs)
  Glimpse { letters, is_secret: contents.is_secret }
}

// Every link opens as the street that was sent.
pub proof fn every_link_opens(sent: Challenge) {
  claim Challenge.from_code(sent.code()) is some(opened) and opened.is_same_street(sent)

  contents_read_back(sent.contents())
  contents_pass_the_check(sent)
}

// A friend's game is kept under its street's code, so no two streets may share one.
pub proof fn one_code_for_each_street(one: Challenge, other: Challenge) {
  claim (one.code() == other.code())
    == (one.puzzle.start == other.puzzle.start
      and one.puzzle.goal == other.puzzle.goal
      and one.is_secret == other.is_secret)

  contents_read_back(one.contents())
  contents_read_back(other.contents())
  only_vowels_are_restored(one.puzzle.start, one.puzzle.solution, one.puzzle.goal)
  only_vowels_are_restored(other.puzzle.start, other.puzzle.solution, other.puzzle.goal)
  prove with_vowels(one.puzzle.goal, one.contents().on_signs) == one.puzzle.start.letters
  prove with_vowels(other.puzzle.goal, other.contents().on_signs) == other.puzzle.start.letters
}

spec fn Challenge.is_same_street(self, other: Challenge) -> Bool {
  @puzzle.start == other.puzzle.start
    and @puzzle.goal == other.puzzle.goal
    and @puzzle.par() == other.puzzle.par()
    and @is_secret == other.is_secret
}

fn Challenge.contents(self) -> Contents {
  Contents {
    goal: @puzzle.goal,
    on_signs: vowels_among(@puzzle.start.letters),
    pickets: @puzzle.start.pickets,
    is_secret: @is_secret,
  }
}

// The base64 only keeps the link from spoiling the surprise.
fn Contents.encode(self) -> Text {
  mode = if @is_secret { "secret" } else { "open" }
  codec.base64_url("{text_of(@goal)}|{spell(@on_signs)}|{spell(@pickets)}|{mode}")
}

fn Contents.decode(code: Str) -> Contents? {
  bytes = try codec.from_base64(code)
  (rest, some(mode)) = (try bytes.utf8()).cut_last('|') else return none
  (street, some(line)) = rest.cut_last('|') else return none
  (wording, some(on_signs)) = street.cut_last('|') else return none
  if mode is not "secret" | "open" { return none }

  Contents {
    goal: wording.chars.list(),
    on_signs: vowels_of(on_signs),
    pickets: vowels_of(line),
    is_secret: mode == "secret",
  }
}

// Anyone can write a code, so its street is solved again before it's offered.
fn Contents.checked(self) -> Challenge? {
  if not fits_the_signs(@goal) or @pickets.size > max_pickets { return none }

  start = Street { letters: try with_vowels(@goal, @on_signs), pickets: @pickets }
  Challenge { puzzle: try puzzle_within_effort(start, @goal), is_secret: @is_secret }
}

// Returns none unless there's exactly one vowel for each place.
fn with_vowels(letters: [Char], vowels: [Vowel]) -> List<Char>? {
  claim every shown: List<Char> {
    if is_filling(shown, letters, vowels) { result == shown }
  }

  var filled = List<Char>(), placed = 0
  for at, letter in letters {
    invariant every shown: List<Char> {
      if is_filling(shown, letters, vowels) {
        filled == shown[..at] and vowels[placed..] == vowels_in(shown[at..])
      }
    }

    if is_vowel(letter) {
      filled.push(try vowels.get(placed))
      placed += 1
    } else {
      filled.push(letter)
    }
  }

  if placed == vowels.size { filled } else { none }
}

spec fn vowels_in(letters: [Char]) -> [Vowel] { letters.filter_map(letter => Vowel.of(letter)) }

// Whether `shown` is `letters` with `vowels` in its vowels' places.
spec fn is_filling(shown: [Char], letters: [Char], vowels: [Vowel]) -> Bool {
  differ_only_in_vowels(shown, letters) and vowels == vowels_in(shown)
}

proof fn contents_read_back(contents: Contents) {
  claim Contents.decode(contents.encode()) == contents
}

proof fn contents_pass_the_check(sent: Challenge) {
  claim sent.contents().checked() is some(opened) and opened.is_same_street(sent)

  if sent.puzzle.par() <= promised_reach {
    no_way_is_missed(sent.puzzle.start, sent.puzzle.solution, sent.puzzle.goal, promised_reach)
  }

  only_vowels_are_restored(sent.puzzle.start, sent.puzzle.solution, sent.puzzle.goal)
  if sent.contents().checked() is some(opened) { par_is_settled(opened.puzzle, sent.puzzle) }
}
