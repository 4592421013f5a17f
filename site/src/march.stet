// A walkout as it's acted out. The strikers leap to the back of the line, and then the front of the
// line leaps to the vacancies, one at a time. Each pose depends only on the time, in seconds, so
// Undo can play the same march backward.
import ./cast { Actor, Pose, at_rest, on_sign }
import ./layout { Layout }
import ./lettering { Spot }
import ./street { Street, Vowel }

const leap_time = 0.6
const step_time = 0.35
const leap_height = 95.0

pub data March { before: Street, vowel: Vowel }

pub fn March.strikers(self) -> Size { @before.letters.count(letter => letter == @vowel) }

// The line at its longest, once all the strikers have joined it.
pub fn March.queue(self) -> List<Vowel> { @before.pickets + List.filled(@strikers(), @vowel) }

// A large walkout hurries, so that none takes much over two seconds.
fn March.stagger(self) -> F64 { min(0.22, 0.7 / F64(max(@strikers(), 1))) }

pub fn March.leaves_at(self, striker: Int) -> F64 { F64(striker) * @stagger() / 2.0 }

pub fn March.fills_at(self, vacancy: Int) -> F64 {
  @leaves_at(@strikers()) + leap_time + F64(vacancy) * @stagger()
}

pub fn March.duration(self) -> F64 { @fills_at(@strikers() - 1) + leap_time }

pub fn March.actors(self, time: F64, goal: [Char], layout: Layout) -> List<Actor> {
  vacancies = layout.glyphs().filter(glyph => @before.letters[glyph.at] == @vowel)
  steps_forward = List.filled_by(vacancies.size, n => progress(time, @fills_at(n), step_time)).sum()

  var actors = at_rest(@before, goal, layout)
  actors.retain(actor => actor.is_on_sign() and actor.vowel != @vowel)
  for place, vowel in @queue() {
    spot = layout.place_in_line(max(F64(place) - steps_forward, 0.0), strikers: vacancies.size)
    var id = -1 - place, pose = Pose { spot, on_foot: 1.0 }

    striker = place - @before.pickets.size
    if vacancies.get(striker) is some(left) {
      id = left.at
      pose = leap(on_sign(vowel, left, goal), pose, progress(time, @leaves_at(striker), leap_time))
    }

    if vacancies.get(place) is some(taken) {
      pose = leap(pose, on_sign(vowel, taken, goal), progress(time, @fills_at(place), leap_time))
    }

    actors.push(Actor { id, vowel, pose })
  }

  actors
}

// Goes from 0 to 1, gently at both ends.
fn progress(time: F64, start: F64, length: F64) -> F64 {
  part = ((time - start) / length).clamp(0.0, 1.0)
  part * part * (3.0 - 2.0 * part)
}

fn leap(from: Pose, to: Pose, part: F64) -> Pose {
  lift = 4.0 * part * (1.0 - part)
  lean = if to.spot.x > from.spot.x { 22.0 } else { -22.0 }
  spot = Spot {
    x: mix(from.spot.x, to.spot.x, part),
    y: mix(from.spot.y, to.spot.y, part) - lift * leap_height,
    scale: mix(from.spot.scale, to.spot.scale, part),
  }

  // Legs come out at the start of a leap, and go in at its very end.
  on_foot = min(mix(from.on_foot, to.on_foot, part) * 6.0, 1.0)
  Pose { spot, on_foot, tilt: mix(from.tilt, to.tilt, part) + lift * lean }
}

fn mix(from: F64, to: F64, part: F64) -> F64 { from * (1.0 - part) + to * part }
