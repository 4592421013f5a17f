// The game that's being played. A move changes the game at once, and its march only shows it.
import storage
import ./attempt { Attempt }
import ./cupboard
import ./game { Advice, Game }
import ./kept
import ./link { Link }
import ./march { March }
import ./marching
import ./round { town_round }
import ./saving
import ./street { Vowel }
import ./watching

pub type Request = call_out(Vowel) | undo | start_over | hint

pub var round = town_round(1)
var attempt = Attempt { game: Game(@round.puzzle) }
pub var advice: Advice? = none

// The game as it was when this tab last cleared its walkouts.
var cleared: Attempt? = none

pub live game = @attempt.game
pub live had_hint = @attempt.had_hint
live brought_back = if @cleared is some(cleared) { @attempt.bringing_back(cleared) } else { none }
pub live can_bring_back = @brought_back is not none

live other_tabs = storage.watch(cupboard.prefix, on.outside_change: catch_up())

// The game is the round's own.
tested claim @game.puzzle == @round.puzzle

// A hint that's showing is the one that asking now would give, so all that's proved of it is true.
tested claim @advice is none or @advice == @game.advice()

// A friend's win is on the round's own street.
tested claim watching.friends_win is none or watching.friends_win?.game.puzzle == @round.puzzle

pub live shown_game = watching.replay?.game() else @game

// Customers don't react to a walkout until everyone has landed.
pub live settled_street = marching.march?.before else @shown_game.street()
pub live is_celebrating = @shown_game.is_won() and marching.march is none
pub live suggested = if @advice is some(:go_on(way)) { way.first() } else { none }
pub live earned = @attempt.stars()

pub fn start(link: Link) {
  if link.round.venue != @round.venue { @cleared = none }
  @round = link.round
  watching.offer(link.friends_win)
  @attempt = saving.open(link.round)
  @advice = none
  marching.stand_still()
}

pub fn preview(vowel: Vowel?) {
  if not watching.is_on { marching.preview(vowel) }
}

// Whatever the player asks for goes on from the game as other tabs have left it, and does nothing
// while a friend's game is being watched.
pub fn carry_out(request: Request) {
  catch_up()
  if watching.is_on { return }
  match request {
    :call_out(vowel) => call_out(vowel)
    :undo => if @brought_back is some(whole) { bring_back(whole) } else { take_back_walkout() }
    :start_over => start_over()
    :hint => ask_for_hint()
  }
}

fn call_out(vowel: Vowel) {
  proved require watching.replay is none

  before = @game.street()
  if not @attempt.call(vowel) { return }
  @advice = none
  saving.keep_move(@round, @attempt)
  marching.set_off(March { before, vowel })
}

fn take_back_walkout() {
  proved require watching.replay is none

  vowel = @attempt.game.undo() else return
  saving.keep_move(@round, @attempt)

  // A hint to undo stays until it's been carried out, but a quick way may open before then.
  has_more_to_undo = @advice is some(:take_back(walkouts)) and walkouts > 1
  @advice = if has_more_to_undo { @game.advice() } else { none }
  marching.rewind(March { before: @game.street(), vowel })
}

fn start_over() {
  proved require watching.replay is none

  // With nothing to forget, it isn't a move.
  is_move = not @game.calls.is_empty() or @had_hint
  if not @game.calls.is_empty() { @cleared = @attempt }
  @attempt = @attempt.started_over()
  @advice = none
  if is_move { saving.keep_move(@round, @attempt) }
  marching.stand_still()
}

fn bring_back(whole: Attempt) {
  proved require watching.replay is none

  @attempt = whole
  @cleared = none
  @advice = none
  saving.keep_move(@round, @attempt)
  marching.stand_still()
}

fn ask_for_hint() {
  @advice = @game.advice()
  if @advice is not none { charge_for_hint() }
}

pub fn watch(counts_as_hint: Bool) {
  // All that watching ever saves is a hint's cost.
  claim never uses Storage.set except [kept.keep_hint]

  win = watching.friends_win else return
  catch_up()
  if counts_as_hint and not @game.is_won() { charge_for_hint() }
  watching.begin(win)
}

// Takes up whatever another tab has done to this street's game. A tab that was asleep may not have
// heard of that yet, so every move and hint starts here too.
fn catch_up() {
  latest = kept.changed_from(@round.venue, @attempt) else return
  has_moved = latest.game != @game
  if has_moved or not latest.had_hint { @advice = none }
  if has_moved and not watching.is_on { marching.stand_still() }
  @attempt = saving.charge_unsaved_hint(@round.venue, @attempt, latest)
}

fn charge_for_hint() { @attempt = saving.charge_for_hint(@round.venue, @attempt) }
