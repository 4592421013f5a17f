// A hint's words, which show only in the tab that asked. Its cost belongs to the game.
import ./attempt { Attempt }
import ./game { Advice, Game }

// The ways in which one game takes the place of another in this tab.
pub type Change = street_opened | walkout_taken_back | other_move | from_another_tab

pub var advice: Advice? = none

pub live suggested = if @advice is some(:go_on(way)) { way.first() } else { none }

pub fn give(game: Game) { @advice = game.advice() }

// Decides whether the words go.
pub fn follow(change: Change, before: Game, after: Attempt) {
  @advice = match change {
    // A hint to undo stays until it's been carried out, but a quick way may open before then.
    :walkout_taken_back if @advice is some(:take_back(walkouts)) and walkouts > 1 =>
      after.game.advice()

    // Another tab may only have taken a hint of its own.
    :from_another_tab if after.game == before and after.had_hint => @advice
    else => none
  }
}
