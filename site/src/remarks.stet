// What a customer says about a sign.
import ./ink { inked }
import ./spelling { signs_of }
import ./street { Street }
import ./wording { characters_of }

const doubts: List<Text> = ["I came for", "I wanted", "Surely it’s", "They mean"]
const cheers: List<Text> = ["That’s more like it!", "Just what I wanted!", "I knew it!", "At last!"]

// A stretch of the sign's true wording, which the sign either has or lacks.
pub data Piece { text: Text, is_missing: Bool }

// The signs with just what's painted, which is all that the picture goes by.
pub fn quotes_of(letters: [Char]) -> List<Text> { signs_of(letters).map(sign => inked(sign)) }

// The customer reads out the first word that's wrong, or as much of it as `fits`.
pub fn remark(sign: Str, goal: Str, customer: Int, fits: fn(Str) -> Bool) -> Text {
  wanted = goal.words().list()
  for at, word in sign.words().list() {
    if word == wanted[at] { continue }
    doubt = doubts[customer % doubts.size]
    var quoted = characters_of(word), said = "“{word}”? {doubt}"
    while not fits(said) and quoted.pop() is not none { said = "“{quoted.join("")}…”? {doubt}" }
    return said
  }

  cheers[customer % cheers.size]
}

// The true wording. If that's a secret, each vowel that the sign lacks is left blank.
pub fn wish(sign: Str, goal: Str, is_secret: Bool) -> List<Piece> {
  shown = sign.chars.list()
  var pieces = List<Piece>()
  for at, letter in goal.chars.list() {
    if letter != shown[at] {
      pieces.push(Piece { text: if is_secret { "?" } else { "{letter}" }, is_missing: true })
    } else if pieces.last() is some(last) and not last.is_missing {
      pieces[pieces.size - 1].text.push_char(letter)
    } else {
      pieces.push(Piece { text: "{letter}", is_missing: false })
    }
  }

  pieces
}

// As much of the true wording as the player may know.
pub fn disclosed(sign: Str, goal: Str, is_secret: Bool) -> Text {
  wish(sign, goal, is_secret).map(piece => piece.text).join("")
}

// All that the picture tells a player, for one who can't see it.
pub fn describe(street: Street, goal: [Char], is_secret: Bool) -> Text {
  goals = quotes_of(goal)
  var text = ""
  for at, sign in quotes_of(street.letters) {
    wanted = disclosed(sign, goals[at], is_secret)
    text.add(if sign == goals[at] { "{sign} is right. " } else { "{sign} should be {wanted}. " })
  }

  text + "Picket line, from the front: " + street.pickets.map(picket => "{picket}").join(", ") + "."
}
