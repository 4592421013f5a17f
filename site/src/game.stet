// One attempt at a puzzle: the walkouts so far, the score, and advice on what to do next.
import ./puzzle { Puzzle }
import ./solver {
  is_restorable, more_budget_never_hurts, no_way_is_missed, restores, shortest_within_par,
}
import ./street { Street, Vowel, is_vowel }

// A hint looks at least this many walkouts ahead before it suggests going back.
const hint_reach = 5

pub type Stars = Int where 1 <= it <= 3

// A way forward always has a first walkout, for the hint to name.
pub type Way = List<Vowel> where it.size >= 1
pub type Advice = go_on(way: Way) | take_back(walkouts: Int)

// `streets` has the street at the start, and then after each of `calls`.
pub type Game {
  pub readonly puzzle: Puzzle,
  pub readonly calls: List<Vowel>,
  streets: List<Street>,
}
  claim @streets.size == @calls.size + 1 and @streets[0] == @puzzle.start
  claim every turn, vowel in @calls {
    @streets[turn].can_call(vowel) and @streets[turn + 1] == @streets[turn].after(vowel)
  }
  claim every street in @streets { has_same_letters(street, @puzzle.start) }
  // No walkout follows a win.
  claim every turn in 0..@calls.size { @streets[turn].letters != @puzzle.goal }
  // No move swaps the puzzle for another, including a move that's added later.
  claim every method { @puzzle == old @puzzle }

// Whether the consonants are where they began, and there's as many of each vowel.
spec fn has_same_letters(street: Street, start: Street) -> Bool {
  street.letters.size == start.letters.size
    and (every at, letter in start.letters {
      if is_vowel(letter) { is_vowel(street.letters[at]) } else { street.letters[at] == letter }
    })
    and (every vowel: Vowel { street.headcount(vowel) == start.headcount(vowel) })
}

pub fn Game.new(puzzle: Puzzle) -> Game {
  claim result.puzzle == puzzle and result.calls.is_empty() and result.street() == puzzle.start

  Game { puzzle, calls: [], streets: [puzzle.start] }
}

// The game that these walkouts make, or none unless each of them is legal in its turn.
pub fn Game.replayed(puzzle: Puzzle, calls: [Vowel]) -> Game? {
  claim if result is some(game) { game.puzzle == puzzle and game.calls == calls }

  // Every game is rebuilt exactly from its puzzle and its walkouts.
  claim every played: Game {
    if played.puzzle == puzzle and played.calls == calls { result == played }
  }

  claim never panics

  var game = Game(puzzle)
  for turn, vowel in calls {
    invariant every played: Game {
      if played.puzzle == puzzle and played.calls == calls {
        game.streets == played.streets[..turn + 1]
      }
    }

    if not game.call(vowel) { return none }
  }

  game
}

pub fn Game.street(self) -> Street { @streets[@calls.size] }

pub fn Game.is_won(self) -> Bool { @street().letters == @puzzle.goal }

pub fn Game.is_in_progress(self) -> Bool { not @calls.is_empty() and not @is_won() }

pub fn Game.can_call(self, vowel: Vowel) -> Bool { not @is_won() and @street().can_call(vowel) }

// Whether this game is `earlier` with one more walkout, and no other difference. `call` and `undo`
// claim it in opposite directions, so each exactly reverses the other.
spec fn Game.follows(self, earlier: Game, vowel: Vowel) -> Bool {
  @puzzle == earlier.puzzle
    and @calls == earlier.calls + [vowel]
    and @streets == earlier.streets + [earlier.street().after(vowel)]
}

// Returns false, and changes nothing, if the walkout isn't allowed.
pub fn Game.call(edit self, vowel: Vowel) -> Bool {
  claim result == (old self).can_call(vowel)
  claim result == (old @street().letters != @puzzle.goal and old @street().letters.has(vowel))
  claim if result { @calls == old @calls + [vowel] } else { identical(self, old self) }
  claim if result {
    @street() == (old self).street().after(vowel) and @follows(old self, vowel)
  }

  claim never panics

  if not @can_call(vowel) { return false }
  @streets.push(@street().after(vowel))
  @calls.push(vowel)
  true
}

// Takes back the last walkout, and returns its vowel.
pub fn Game.undo(edit self) -> Vowel? {
  claim match result {
    some(vowel) => (old self).follows(self, vowel)
    none => @calls.is_empty() and identical(self, old self)
  }

  claim never panics

  vowel = try @calls.pop()
  _ = @streets.pop()
  vowel
}

// The game as it stood after its first `turn` walkouts.
pub fn Game.rewound_to(self, turn: Size) -> Game {
  proved require turn <= @calls.size
  claim result.puzzle == @puzzle and result.calls == @calls[..turn]
  claim result.street() == @streets[turn]
  claim never panics

  Game { puzzle: @puzzle, calls: @calls[..turn], streets: @streets[..turn + 1] }
}

// Whether the game could still have been won at par after its first `turn` walkouts.
spec fn Game.was_on_par(self, turn: Int) -> Bool {
  0 <= turn <= @calls.size and is_restorable(@streets[turn], @puzzle.goal, @puzzle.par() - turn)
}

// A game that's won needs no advice.
pub fn Game.advice(self) -> Advice? {
  claim (result is none) == @is_won()
  claim never panics except ["deep recursion"]
  claim terminates

  // A way forward has a first walkout, restores the street, and is as short as any.
  claim if result is some(:go_on(way)) {
    way.size >= 1
      and restores(@street(), way, @puzzle.goal)
      and not is_restorable(@street(), @puzzle.goal, way.size - 1)
  }

  // Going back leads to the latest street from which par can be made.
  claim if result is some(:take_back(walkouts)) {
    1 <= walkouts <= @calls.size
      and @was_on_par(@calls.size - walkouts)
      and every turn in @calls.size - walkouts + 1..=@calls.size { not @was_on_par(turn) }
  }

  // Nobody is sent back who could win in five more walkouts.
  claim if result is some(:take_back(_)) { not is_restorable(@street(), @puzzle.goal, 5) }

  if @is_won() { return none }
  par = @puzzle.par()
  if shortest_within_par(@street(), @puzzle.goal, max(par - @calls.size, hint_reach)) is some(way) {
    return :go_on(way)
  }

  // So neither five walkouts nor par will do from here, though par always will from the start.
  spec reach = max(par - @calls.size, hint_reach)
  proof more_budget_never_hurts(@street(), @puzzle.goal, 5, reach)
  proof more_budget_never_hurts(@street(), @puzzle.goal, par - @calls.size, reach)
  proof no_way_is_missed(@puzzle.start, @puzzle.solution, @puzzle.goal, par)

  // Go back to the last street from which par could still be made.
  for turn in reverse 1..min(@calls.size, par) {
    invariant every later in turn..=@calls.size { not @was_on_par(later) }

    if shortest_within_par(@streets[turn], @puzzle.goal, par - turn) is not none {
      return :take_back(@calls.size - turn)
    }
  }

  :take_back(@calls.size)
}

pub fn stars(walkouts: Size, par: Size, had_hint: Bool) -> Stars {
  claim (result == 3) == (walkouts <= par and not had_hint)

  if walkouts <= par and not had_hint { 3 } else if walkouts <= par + 2 { 2 } else { 1 }
}
