import ./solver {
  Impasse, is_restorable, no_way_is_missed, restores, shortest_within_effort, shortest_within_par,
}
import ./street { Street, Vowel }

// A scramble that may be offered. Only this file can build one, and the page can play and share
// nothing else, so these claims hold for built-in streets, typed phrases and links alike.
pub type Puzzle {
  pub readonly start: Street,
  pub readonly goal: List<Char>,
  pub readonly solution: List<Vowel>,
}
  claim @start.letters.size == @goal.size and @start.letters != @goal
  claim restores(@start, @solution, @goal)
  claim not is_restorable(@start, @goal, @solution.size - 1)

// Returns none if nothing is wrong with the street, or if `max_par` walkouts can't restore it.
pub fn Puzzle.within_par(start: Street, goal: [Char], max_par: Size) -> Puzzle? {
  claim if start.letters.size == goal.size
      and start.letters != goal
      and is_restorable(start, goal, max_par) {
    result is not none
  }

  claim if result is some(puzzle) {
    puzzle.start == start and puzzle.goal == goal and puzzle.par() <= max_par
  }

  if start.letters.size != goal.size or start.letters == goal { return none }
  Puzzle { start, goal, solution: try shortest_within_par(start, goal, max_par) }
}

// The same with no limit on par, but one on the work of finding it.
pub fn Puzzle.within_effort(start: Street, goal: [Char]) -> Puzzle fails Impasse {
  proved require start.letters.size == goal.size and start.letters != goal
  claim if succeeds { result.start == start and result.goal == goal }

  Puzzle { start, goal, solution: shortest_within_effort(start, goal) }
}

// The fewest walkouts that restore the street.
pub fn Puzzle.par(self) -> Size { @solution.size }

// The street and its wording settle par, whoever works it out.
pub proof fn par_is_settled(one: Puzzle, other: Puzzle) {
  require one.start == other.start and one.goal == other.goal
  claim one.par() == other.par()

  if one.par() < other.par() {
    no_way_is_missed(one.start, one.solution, one.goal, other.par() - 1)
  }

  if other.par() < one.par() {
    no_way_is_missed(one.start, other.solution, one.goal, one.par() - 1)
  }
}
