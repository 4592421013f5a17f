// Turns a street into the vowels that are drawn, each with its pose.
import ./layout { Layout }
import ./lettering { Glyph, Spot }
import ./street { Street, Vowel }

// `on_foot` is 0 on a sign and 1 in the road. A vowel that's in a wrong place hangs at a `tilt`.
pub data Pose { spot: Spot, on_foot: F64 = 0.0, tilt: F64 = 0.0 }

// A vowel on a sign has its position among the letters as its id, and pickets count down from -1.
pub data Actor { key id: Int, vowel: Vowel, pose: Pose }

pub fn Actor.is_on_sign(self) -> Bool { @pose.on_foot == 0.0 }

// The signs' vowels in reading order, and then the pickets from the front.
pub fn at_rest(street: Street, goal: [Char], layout: Layout) -> List<Actor> {
  var actors = List<Actor>()
  for glyph in layout.glyphs() {
    vowel = Vowel.of(street.letters[glyph.at]) else continue
    actors.push(Actor { id: glyph.at, vowel, pose: on_sign(vowel, glyph, goal) })
  }

  for place, vowel in street.pickets {
    pose = Pose { spot: layout.place_in_line(F64(place)), on_foot: 1.0 }
    actors.push(Actor { id: -1 - place, vowel, pose })
  }

  actors
}

pub fn on_sign(vowel: Vowel, glyph: Glyph, goal: [Char]) -> Pose {
  lean = if glyph.at % 2 == 0 { 11.0 } else { -11.0 }
  Pose { spot: glyph.spot, tilt: if goal[glyph.at] == vowel { 0.0 } else { lean } }
}
