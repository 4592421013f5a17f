// Finds a scramble for any wording. A walkout can't be undone by more walkouts, so playing random
// moves would usually wreck the street for good. This works backward from the restored street
// instead. It only proposes scrambles, and `Puzzle.within_par` decides.
import random { Rng }
import ./puzzle { Puzzle }
import ./solver { stray_count }
import ./street { Street, Vowel, is_vowel, vowels }

pub const max_pickets = 8

// The hardest scramble that the form offers. A street that's passed on may be harder.
const max_form_par = 7

// How many streets are kept at each step back, how many pasts are tried for each, and how many of
// the most garbled are given to the solver.
const beam_width = 40
const tries_per_street = 12
const finalists = 4

// This much luck is added to a street's score, or those that are kept would be all alike.
const variety = 8

pub table Difficulty | label: Str         | par: Size {
  grumble            | "A grumble"        | 3
  dispute            | "A dispute"        | 5
  general_strike     | "A general strike" | max_form_par
}

// The same seed gives the same scramble. Its par is lower than `par` if none so hard was found.
pub fn scramble(goal: [Char], par: Size, seed: Int) -> Puzzle? {
  claim if result is some(puzzle) { puzzle.goal == goal and puzzle.par() <= par }
  claim if result is some(puzzle) { 1 <= puzzle.start.pickets.size <= max_pickets }

  var rng = random.new(seed)
  var best: Puzzle? = none
  for pickets in 1..=max_pickets {
    for start in proposals(goal, pickets, par + 1, edit rng) {
      puzzle = Puzzle.within_par(start, goal, par) else continue
      if best is some(rival) and merit(rival) >= merit(puzzle) { continue }
      best = puzzle
    }
  }

  best
}

// A line of about four is best: one picket only swaps letters, and eight give the answer away.
fn merit(puzzle: Puzzle) -> (Int, Int) {
  (puzzle.par(), garbling(puzzle.start, puzzle.goal) - 2 * (puzzle.start.pickets.size - 4).abs())
}

// It's funnier when every sign is wrong, and harder when many different vowels are.
fn garbling(street: Street, goal: [Char]) -> Int {
  require street.letters.size == goal.size

  var score = 3 * stray_count(street, goal), is_sign_wrong = false
  for at, letter in street.letters {
    if letter == '\n' { is_sign_wrong = false }
    if letter == goal[at] { continue }
    score += if is_sign_wrong { 1 } else { 8 }
    is_sign_wrong = true
  }

  score
}

fn proposals(goal: [Char], pickets: Int, steps: Int, edit rng: Rng) -> List<Street> {
  proved require pickets >= 1
  claim every street in result { street.pickets.size == pickets }

  var beam = List.filled_by(beam_width, _ => Street {
    letters: goal,
    pickets: random_line(pickets, edit rng),
  })

  var seen = Set<Street>(), proposed = List<Street>()
  for _ in 0..steps {
    invariant every kept in beam { kept.pickets.size == pickets }

    var earlier = List<(Int, Street)>()
    for street in beam {
      invariant every scored in earlier { scored.1.pickets.size == pickets }

      for _ in 0..tries_per_street {
        before = step_back(street, edit rng) else continue
        if before.letters != goal and seen.add(before) {
          earlier.push((garbling(before, goal) + rng.below(variety), before))
        }
      }
    }

    beam = earlier.sorted_by(((score, _)) => -score).map(((_, street)) => street)
    proposed.extend(beam[..min(finalists, beam.size)])
    beam.retain(may_have_a_past)
    beam.truncate(beam_width)
  }

  proposed
}

// Strikers join the line together, so a line that walkouts left behind is made of runs.
fn random_line(length: Int, edit rng: Rng) -> List<Vowel> {
  proved require length >= 0
  claim result.size == length

  var line = List<Vowel>()
  while line.size < length {
    line.grow_by(rng.between(1, length - line.size), vowels[rng.below(5)])
  }

  line
}

// The vowel at the back of the line, and how many of it stand together there.
fn last_run(street: Street) -> (Vowel, Int) {
  from_back = street.pickets.reversed()
  (from_back[0], from_back.find_where(picket => picket != from_back[0]) else from_back.size)
}

// Every copy of the last strikers' vowel that's on a sign must have just replaced one of them.
fn may_have_a_past(street: Street) -> Bool {
  (vowel, run) = last_run(street)
  run == street.pickets.size or street.letters.count(letter => letter == vowel) <= run
}

// Guesses at a street that one walkout turns into this one.
fn step_back(street: Street, edit rng: Rng) -> Street? {
  claim if result is some(past) { past.pickets.size == street.pickets.size }

  (vowel, run) = last_run(street)
  hired = guess_hired(
    street.letters,
    vowel,
    if rng.chance(0.5) { run } else { rng.between(1, run) },
    edit rng,
  )
  returned = hired.filter_map(at => Vowel.of(street.letters[at]))
  var before = Street {
    ..street,
    pickets: returned + street.pickets[..street.pickets.size - hired.size],
  }

  for at in hired { before.letters[at] = vowel }

  if before.after(vowel) == street { before } else { none }
}

// Up to `count` places that pickets might have taken when `vowel` walked out, in reading order.
fn guess_hired(letters: [Char], vowel: Vowel, count: Int, edit rng: Rng) -> List<Int> {
  var places = List.filled_by(letters.size, at => at).filter(at => is_vowel(letters[at]))

  // If the pickets ran out, the strikers from some point on went back to their own places.
  if rng.chance(0.5) and rng.choice(places.filter(at => letters[at] == vowel)) is some(first_back) {
    places.retain(at => at < first_back)
  }

  own = places.filter(at => letters[at] == vowel)
  places.retain(at => letters[at] != vowel)
  rng.shuffle(edit places)

  // Pickets that are all alike make a run, which leaves more ways to go further back.
  if rng.chance(0.5) {
    favorite = vowels[rng.below(5)]
    places.sort_by(at => letters[at] != favorite)
  }

  var hired = own + places
  hired.truncate(count)
  hired.sorted()
}
