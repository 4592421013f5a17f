// What the line above the controls says about a game.
import ./game { Advice, Game }
import ./win { Replay, Win, max_shared_walkouts }

pub fn verdict(game: Game, had_hint: Bool) -> Text {
  (taken, par) = (game.calls.size, game.puzzle.par())
  measure = if taken == par { "Nobody could do it in fewer." } else { "It can be done in {par}." }
  price = if had_hint and taken == par { " Do it without a hint for the third star." } else { "" }
  limit = if taken > max_shared_walkouts {
    " A win of over {max_shared_walkouts} walkouts can’t be shared."
  } else {
    ""
  }

  "Back to work after {taken.with_noun("walkout", "walkouts")}! {measure}{price}{limit}"
}

pub fn hint(advice: Advice) -> Text {
  claim never panics

  "The shop steward whispers: " + match advice {
    :go_on([last]) => "“Call out {last}, and it’s settled.”"
    :go_on(way) => "“Call out {way[0]}, and you can finish in {way.size - 1} more.”"
    :take_back(walkouts) =>
      "“There’s no quick way from here. Undo {walkouts.with_noun("walkout", "walkouts")}.”"
  }
}

pub fn boast(win: Win) -> Text {
  taken = win.game.calls.size.with_noun("walkout", "walkouts")
  "A friend restored this street in {taken} (par {win.game.puzzle.par()})"
}

pub fn commentary(replay: Replay) -> Text {
  (game, total) = (replay.game(), replay.win.game.calls.size)
  vowel =
    game.calls.last() else return "This is where your friend began. Press Next for each walkout."
  ending = if game.is_won() { ", and the street was restored" } else { "" }
  "Walkout {game.calls.size} of {total}: your friend called out {vowel}{ending}."
}
