// Streets and addresses that several files' tests use. A sample that needs a module's private
// parts, such as `largest_challenge` or `forged`, is in that module's tests.
import codec
import ./wording { vowels_of }

// CAKE and TEA, which are a secret, start as CIKE and TEO.
pub const secret_street = "/#friend-Q0FLRQpURUF8SUVFT3xBQXxzZWNyZXQ"

// Its sign reads "HOT 7", or whatever the number is, and O wins.
pub fn numbered_street(number: Int) -> Text {
  "/#friend-{codec.base64_url("HAT {number}|O|A|open")}"
}

// The address of a friend's street that has `shown` in every vowel's place.
pub fn street_of(wording: [Text], shown: Char) -> Text {
  goal = wording.join("\n")
  on_signs = "{shown}".repeat(vowels_of(goal).size)

  // Strikers come straight back once the line runs out, so it needn't end with their vowel.
  var line = vowels_of(goal).map(vowel => "{vowel}").join("")
  while line.ends_with("{shown}") { line.truncate(line.size - 1) }
  "/#friend-{codec.base64_url("{goal}|{on_signs}|{line}|open")}"
}

pub const street_2_after_o = "/#friend-Qk9PVFMKU09DS1MKQ0FQU3xBQUFFfE9PT3xvcGVu"

// A separate program solved every mess in town, and this one took the most work.
pub const hardest_mess = "PASTA\nCHEESE\nRED WINE\nSOUP|AEIOEEEAEO|OOU|open"

// A result's fragment as someone would make it by hand, from README.md.
pub fn hand_made(street: Str, walkouts: Str) -> Text {
  "result-{street}.{codec.base64_url(walkouts)}"
}

// Street 1 is back at its start after each U, A, A, and `ending` then wins.
pub fn long_win(rounds: Int, ending: Str) -> Text { "UAA".repeat(rounds) + ending }
