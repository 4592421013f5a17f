// Checks a way of restoring a street, and finds the shortest one.
import ./street { Street, Vowel, differ_only_in_vowels, vowels }

// Players are promised that a street that this many walkouts can restore is never too tangled. Only
// claims and proofs use this, so that they don't follow `sure_reach` if that's lowered.
pub const promised_reach = 7

// `shortest_within_effort` always tries every way of this many walkouts.
const sure_reach = 7

// Beyond that, it may look at streets of this many letters in all, which is enough for any mess in
// town. A link opens only if the search succeeds, so lowering either would break links already
// sent.
const max_effort = 1_500_000

// Why a search found no way. A street that's too tangled may have one.
pub type Impasse = wrecked | too_tangled

// Whether each of `calls` is legal in its turn, and together they leave the signs reading `goal`.
pub fn restores(street: Street, calls: [Vowel], goal: [Char]) -> Bool {
  vowel = calls.first() else return street.letters == goal
  street.can_call(vowel) and restores(street.after(vowel), calls[1..], goal)
}

// Whether any `budget` or fewer legal walkouts would restore the street.
pub spec fn is_restorable(street: Street, goal: [Char], budget: Int) -> Bool {
  if budget < 0 { return false }
  street.letters == goal or any vowel in vowels {
    street.can_call(vowel) and is_restorable(street.after(vowel), goal, budget - 1)
  }
}

// So when the solver says that a street isn't restorable, no player can show it wrong.
pub proof fn no_way_is_missed(street: Street, calls: [Vowel], goal: [Char], budget: Int) {
  require restores(street, calls, goal) and calls.size <= budget
  claim is_restorable(street, goal, budget)

  if calls.size > 0 {
    no_way_is_missed(street.after(calls[0]), calls[1..], goal, budget - 1)
  }
}

pub proof fn only_vowels_are_restored(street: Street, calls: [Vowel], goal: [Char]) {
  require restores(street, calls, goal)
  claim differ_only_in_vowels(street.letters, goal)

  if calls.size > 0 {
    only_vowels_are_restored(street.after(calls[0]), calls[1..], goal)
  }
}

pub proof fn more_budget_never_hurts(street: Street, goal: [Char], less: Int, more: Int) {
  require less <= more
  claim if is_restorable(street, goal, less) { is_restorable(street, goal, more) }

  if less < 0 { return }
  prove every vowel in vowels {
    if is_restorable(street.after(vowel), goal, less - 1) {
      is_restorable(street.after(vowel), goal, more - 1)
    }
  } by {
    more_budget_never_hurts(street.after(vowel), goal, less - 1, more - 1)
  }
}

// The fewest walkouts that restore the street, or none if that takes more than `max_par`. There's
// no limit on the work.
pub fn shortest_within_par(street: Street, goal: [Char], max_par: Size) -> List<Vowel>? {
  proved require street.letters.size == goal.size
  claim match result {
    some(way) => way.size <= max_par
      and restores(street, way, goal)
      and not is_restorable(street, goal, way.size - 1)
    none => not is_restorable(street, goal, max_par)
  }

  var tried = DeadEnds()
  for length in 0..=max_par {
    invariant are_dead_ends(tried, goal) and not is_restorable(street, goal, length - 1)

    if way_within(street, goal, length, edit tried) is some(way) { return way }
  }

  none
}

// The fewest walkouts that restore the street, with a limit on the work and not on their number.
pub fn shortest_within_effort(street: Street, goal: [Char]) -> List<Vowel> fails Impasse {
  proved require street.letters.size == goal.size
  claim never panics except ["deep recursion"]
  claim terminates
  claim if succeeds {
    restores(street, result, goal) and not is_restorable(street, goal, result.size - 1)
  }

  claim if is_restorable(street, goal, promised_reach) { succeeds }
  claim if fails :wrecked {
    every calls: List<Vowel> { not restores(street, calls, goal) }
  }

  var tried = DeadEnds(), streets_left = max_effort / (goal.size + 1)
  for length in 0..max_effort {
    invariant are_dead_ends(tried, goal) and not is_restorable(street, goal, length - 1)

    known = tried.size
    if way_within(street, goal, length, edit tried) is some(way) { return way }
    if tried.size == known and tried.has(street) and has_no_exit(tried) {
      prove every calls: List<Vowel> { not restores(street, calls, goal) } by {
        no_budget_helps(street, goal, calls.size, tried)
        if restores(street, calls, goal) { no_way_is_missed(street, calls, goal, calls.size) }
      }

      fail :wrecked
    }

    streets_left = max(streets_left - tried.size, 0)
    if length >= sure_reach and streets_left == 0 {
      proof more_budget_never_hurts(street, goal, promised_reach, length)
      fail :too_tangled
    }
  }

  fail :too_tangled
}

// The streets that a search has given up on, each with the most walkouts that it was allowed. Many
// orders of walkouts lead to one street, and this saves searching on from it each time.
type DeadEnds = Map<Street, Size>

spec fn are_dead_ends(tried: DeadEnds, goal: [Char]) -> Bool {
  every street, budget in tried { not is_restorable(street, goal, budget) }
}

// Whether every walkout from one of these streets only leads to another.
fn has_no_exit(tried: DeadEnds) -> Bool {
  tried.all((street, _) => {
    vowels.all(vowel => not street.can_call(vowel) or tried.has(street.after(vowel)))
  })
}

proof fn no_budget_helps(street: Street, goal: [Char], budget: Int, tried: DeadEnds) {
  require are_dead_ends(tried, goal) and has_no_exit(tried) and tried.has(street)
  claim not is_restorable(street, goal, budget)

  if budget < 0 { return }
  prove every vowel in vowels {
    not (street.can_call(vowel) and is_restorable(street.after(vowel), goal, budget - 1))
  } by {
    if street.can_call(vowel) {
      no_budget_helps(street.after(vowel), goal, budget - 1, tried)
    }
  }
}

fn way_within(street: Street, goal: [Char], budget: Size, edit tried: DeadEnds) -> List<Vowel>? {
  proved require street.letters.size == goal.size and are_dead_ends(tried, goal)
  claim are_dead_ends(tried, goal)
  claim match result {
    some(way) => way.size <= budget and restores(street, way, goal)
    none => not is_restorable(street, goal, budget)
  }

  if street.letters == goal { return [] }
  if budget == 0 or budget < stray_count(street, goal) {
    proof each_stray_takes_a_walkout(street, goal, budget)
    return none
  }

  if tried.get(street) is some(allowed) and budget <= allowed {
    proof more_budget_never_hurts(street, goal, budget, allowed)
    return none
  }

  for at, vowel in vowels {
    invariant every earlier in vowels[..at] {
      not (street.can_call(earlier) and is_restorable(street.after(earlier), goal, budget - 1))
    }

    if street.can_call(vowel)
        and way_within(street.after(vowel), goal, budget - 1, edit tried) is some(rest) {
      return [vowel] + rest
    }
  }

  tried[street] = budget
  none
}

// How many of the five vowels have a copy in a wrong place.
pub fn stray_count(street: Street, goal: [Char]) -> Int {
  proved require street.letters.size == goal.size

  Int(is_stray('A', street, goal))
    + Int(is_stray('E', street, goal))
    + Int(is_stray('I', street, goal))
    + Int(is_stray('O', street, goal))
    + Int(is_stray('U', street, goal))
}

fn is_stray(vowel: Vowel, street: Street, goal: [Char]) -> Bool {
  proved require street.letters.size == goal.size
  claim result == any at, letter in street.letters { letter == vowel and goal[at] != vowel }

  for at, letter in street.letters {
    if letter == vowel and goal[at] != vowel { return true }
  }

  false
}

// A vowel stays in its wrong place until it's called, which lets the search give up early.
proof fn each_stray_takes_a_walkout(street: Street, goal: [Char], budget: Int) {
  require street.letters.size == goal.size
  claim if is_restorable(street, goal, budget) { stray_count(street, goal) <= budget }

  if budget < 0 { return }
  prove every vowel in vowels {
    if is_restorable(street.after(vowel), goal, budget - 1) { stray_count(street, goal) <= budget }
  } by {
    each_stray_takes_a_walkout(street.after(vowel), goal, budget - 1)
  }
}
