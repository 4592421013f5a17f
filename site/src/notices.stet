// What the line above the controls says about a game.
import ./game { Game }

pub fn verdict(game: Game) -> Text {
  (taken, par) = (game.calls.size, game.puzzle.par())
  measure = if taken == par { "Nobody could do it in fewer." } else { "It can be done in {par}." }
  "Back to work after {taken.with_noun("walkout", "walkouts")}! {measure}"
}
