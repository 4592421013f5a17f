// Streets and addresses that several files' tests use. A sample that needs a module's private
// parts, such as `largest_challenge` or `forged`, is in that module's tests.
import codec
import ./challenge { Challenge }
import ./spelling { vowels_of }

// These write addresses as someone would by hand, and share nothing with the page's own code.
// `contents` has the wording, the vowels on the signs, the pickets and the secrecy, as in
// "HATS|O|A|open".
pub fn friend_fragment(contents: Str) -> Text { "friend-{codec.base64_url(contents)}" }

pub fn friend_address(contents: Str) -> Text { "/#{friend_fragment(contents)}" }

pub fn result_by_hand(street: Str, walkouts: Str) -> Text {
  "result-{street}.{codec.base64_url(walkouts)}"
}

pub fn result_address(street: Str, walkouts: Str) -> Text { "/#{result_by_hand(street, walkouts)}" }

pub fn address_of(challenge: Challenge) -> Text { "/#friend-{challenge.code()}" }

// Where the browser keeps a street's game.
pub fn game_key(street: Str) -> Text { "vowels-walk-out/game/{street}" }

// CAKE and TEA, which are a secret, start as CIKE and TEO.
pub const secret_code = "Q0FLRQpURUF8SUVFT3xBQXxzZWNyZXQ"
pub const secret_street = "/#friend-" + secret_code

// Its sign reads "HOT 7", or whatever the number is, and O wins.
pub fn numbered_street(number: Int) -> Text { friend_address("HAT {number}|O|A|open") }

// The address of a friend's street that has `shown` in every vowel's place.
pub fn street_of(wording: [Text], shown: Char) -> Text {
  goal = wording.join("\n")
  on_signs = "{shown}".repeat(vowels_of(goal).size)

  // Strikers come straight back once the line runs out, so it needn't end with their vowel.
  var line = vowels_of(goal).map(vowel => "{vowel}").join("")
  while line.ends_with("{shown}") { line.truncate(line.size - 1) }
  friend_address("{goal}|{on_signs}|{line}|open")
}

pub const street_2_after_o = "/#friend-Qk9PVFMKU09DS1MKQ0FQU3xBQUFFfE9PT3xvcGVu"

// A separate program solved every mess in town, and this one took the most work.
pub const hardest_mess = "PASTA\nCHEESE\nRED WINE\nSOUP|AEIOEEEAEO|OOU|open"

// Street 1 is back at its start after each U, A, A, and `ending` then wins.
pub fn long_win(rounds: Int, ending: Str) -> Text { "UAA".repeat(rounds) + ending }
