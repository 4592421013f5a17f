// What the page says about a game, mostly in the line above the controls.
import ./game { Advice, Game }
import ./passing { Refusal }
import ./win { Replay, Win, max_shared_walkouts }

pub const started_over = "Your walkouts are cleared. Undo brings them back."

pub fn verdict(game: Game, had_hint: Bool) -> Text {
  (taken, par) = (game.calls.size, game.puzzle.par())
  measure = if taken == par { "Nobody could do it in fewer." } else { "It can be done in {par}." }
  price = if had_hint and taken == par { " Do it without a hint for the third star." } else { "" }
  limit = if taken > max_shared_walkouts {
    " A win of over {max_shared_walkouts} walkouts can’t be shared."
  } else {
    ""
  }

  "Back to work after {taken.with_noun("walkout", "walkouts")}! {measure}{price}{limit}"
}

pub fn hint(advice: Advice) -> Text {
  claim never panics

  "The shop steward whispers: " + match advice {
    :go_on([last]) => "“Call out {last}, and it’s settled.”"
    :go_on(way) => "“Call out {way[0]}, and you can finish in {way.size - 1} more.”"
    :take_back(walkouts) =>
      "“There’s no quick way from here. Undo {walkouts.with_noun("walkout", "walkouts")}.”"
  }
}

pub table why_not_passed(refusal: Refusal) -> Str {
  :watching             => "Stop watching first. You can only pass on your own game."
  :no_walkouts          => "There’s nothing to pass on until you’ve called a walkout."
  :won                  => "This street is restored, so there’s nothing left to pass on."
  :no_way(:wrecked)     => "This street can’t be restored from here, so it can’t be passed on. Undo, and try again."
  :no_way(:too_tangled) => "This street is too tangled to check that it can be restored, so it can’t be passed on. Undo, and try again."
}

pub fn boast(win: Win) -> Text {
  taken = win.game.calls.size.with_noun("walkout", "walkouts")
  "A friend restored this street in {taken} (par {win.game.puzzle.par()})"
}

pub fn commentary(replay: Replay) -> Text {
  (game, total) = (replay.game(), replay.win.game.calls.size)
  vowel =
    game.calls.last() else return "This is where your friend began. Press Next for each walkout."
  ending = if game.is_won() { ", and the street was restored" } else { "" }
  "Walkout {game.calls.size} of {total}: your friend called out {vowel}{ending}."
}
