import ./street { vowels }

// What's on the screen, whichever actor plays each part.
fn picture(actors: [Actor]) -> List<Text> {
  actors
    .map(actor => {
      Pose { spot, on_foot, tilt } = actor.pose
      numbers = [spot.x, spot.y, spot.scale, on_foot, tilt].map(n => (n + 100.0001).to_fixed(2))
      "{actor.vowel} {numbers.join(" ")}"
    })
    .sorted()
}

test "a march starts as the street before, and ends as the street that the rules give" (
  on_signs: [u8; 9],
  waiting: [u8; 8],
  line: u8,
  is_narrow: Bool,
) {
  words = on_signs.map(n => "H{vowels[n % 5]}T" + (if n % 3 == 0 { "\nS" } else { " S" }))
  letters = words.join("").chars.list()
  before = Street { letters, pickets: waiting[line % 8..].map(n => vowels[n % 5]) }
  march = March { before, vowel: vowels[on_signs[4] % 5] }
  goal = before.after('E').letters
  layout = Layout(goal, before.pickets.size, is_narrow)

  expect picture(march.actors(0.0, goal, layout)) == picture(at_rest(before, goal, layout))
  ending = march.actors(march.duration(), goal, layout)
  expect picture(ending) == picture(at_rest(before.after(march.vowel), goal, layout))
  expect march.duration() < 2.5
}
