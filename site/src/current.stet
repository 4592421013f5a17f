// The street that's open in this tab, and its game, which is kept in step with other tabs.
import ./attempt { Attempt }
import ./cupboard
import ./game { Game }
import ./hints { Change }
import ./kept
import ./marching
import ./round { Round, town_round }
import ./saving
import ./watching

pub var round = town_round(1)
pub var attempt = Attempt { game: Game(@round.puzzle) }

pub live game = @attempt.game
pub live had_hint = @attempt.had_hint
pub live shown_game = watching.replay?.game() else @game

// Customers don't react to a walkout until everyone has landed.
pub live settled_street = marching.march?.before else @shown_game.street()
pub live is_celebrating = @shown_game.is_won() and marching.march is none

live other_tabs = cupboard.watch(on.outside_change: catch_up())

// The game is the round's own, and so is a friend's win.
tested claim @game.puzzle == @round.puzzle
tested claim watching.friends_win is none or watching.friends_win?.game.puzzle == @round.puzzle

// A hint that's showing is the one that asking now would give, so all that's proved of it is true.
tested claim hints.advice is none or hints.advice == @game.advice()

pub fn open(next: Round) {
  @round = next
  replace_game(saving.open(next), :street_opened)
}

pub fn move_to(take next: Attempt, change: Change = :other_move) {
  proved require watching.replay is none

  saving.keep_move(@round, next)
  replace_game(next, change)
}

pub fn charge_for_hint() { @attempt = saving.charge_for_hint(@round.venue, @attempt) }

// Takes up whatever another tab has done to this street's game. A tab that was asleep may not have
// heard of that yet, so every move and hint starts here too.
pub fn catch_up() {
  theirs = kept.changed_from(@round.venue, @attempt) else return
  if theirs.game != @game and not watching.is_on { marching.stand_still() }
  ours = @attempt
  replace_game(theirs, :from_another_tab)
  @attempt = saving.charge_unsaved_hint(@round.venue, ours, @attempt)
}

fn replace_game(take next: Attempt, change: Change) {
  hints.follow(change, @game, next)
  @attempt = next
}
