// The game that's being played. A move changes the game at once, and its march only shows it.
import storage
import ./attempt { Attempt }
import ./cupboard
import ./friends
import ./game { Advice, Game, stars }
import ./kept
import ./link { Link }
import ./march { March }
import ./progress
import ./round { town_round }
import ./street { Vowel }
import ./voices
import ./win { Replay, Win }

const rewind_speed = -2.5

pub var round = town_round(1)
var attempt = Attempt { game: Game(@round.puzzle) }
pub var march: March? = none
pub var march_time = 0.0
pub var previewed: Vowel? = none
pub var advice: Advice? = none
pub var friends_win: Win? = none

// The game as it was when this tab last cleared its walkouts.
var cleared: Attempt? = none

// While this is being watched, the player's own game waits in `game`.
pub var replay: Replay? = none

pub live game = @attempt.game
pub live had_hint = @attempt.had_hint
live brought_back = if @cleared is some(cleared) { @attempt.bringing_back(cleared) } else { none }
pub live can_bring_back = @brought_back is not none

live other_tabs = storage.watch(cupboard.prefix, on.outside_change: catch_up())

// The game is the round's own.
tested claim @game.puzzle == @round.puzzle

// A hint that's showing is the one that asking now would give, so all that's proved of it is true.
tested claim @advice is none or @advice == @game.advice()

// What's watched is the win that was sent, on the round's own street.
tested claim @replay is none or @replay?.win == @friends_win
tested claim @friends_win is none or @friends_win?.game.puzzle == @round.puzzle

pub live is_watching = @replay is not none
pub live shown_game = @replay?.game() else @game

// Customers don't react to a walkout until everyone has landed.
pub live settled_street = @march?.before else @shown_game.street()
pub live is_celebrating = @shown_game.is_won() and @march is none
pub live suggested = if @advice is some(:go_on(way)) { way.first() } else { none }
pub live earned = stars(@game.calls.size, @game.puzzle.par(), @had_hint)

pub fn start(link: Link) {
  if link.round.venue != @round.venue { @cleared = none }
  @round = link.round
  @friends_win = link.friends_win
  @replay = none
  if friends.was_removed(link.round.venue) { kept.begin(link.round) }
  friends.note_opened(link.round)
  @attempt = kept.attempt_at(link.round)
  @advice = none
  stand_still()
}

pub fn preview(vowel: Vowel?) {
  if not @is_watching { @previewed = vowel }
}

pub fn call_out(vowel: Vowel) {
  catch_up()
  if @is_watching { return }
  before = @game.street()
  if not @attempt.call(vowel) { return }
  @advice = none
  keep_move()
  set_off(March { before, vowel })
}

pub fn undo() {
  catch_up()
  if @is_watching { return }
  if @brought_back is some(whole) {
    @attempt = whole
    @cleared = none
    @advice = none
    keep_move()
    stand_still()
    return
  }

  vowel = @attempt.game.undo() else return
  keep_move()

  // A hint to undo stays until it's been carried out, but a quick way may open before then.
  has_more_to_undo = @advice is some(:take_back(walkouts)) and walkouts > 1
  @advice = if has_more_to_undo { @game.advice() } else { none }
  act_out(March { before: @game.street(), vowel }, rewind_speed)
}

pub fn start_over() {
  catch_up()
  if @is_watching { return }

  // With nothing to forget, it isn't a move.
  is_move = not @game.calls.is_empty() or @had_hint
  if not @game.calls.is_empty() { @cleared = @attempt }
  @attempt = @attempt.started_over()
  @advice = none
  if is_move { keep_move() }
  stand_still()
}

pub fn ask_for_hint() {
  catch_up()
  if @is_watching { return }
  @advice = @game.advice()
  if @advice is not none { charge_for_hint() }
}

pub fn watch(counts_as_hint: Bool) {
  // All that watching ever saves is a hint's cost.
  claim never uses Storage.set except [kept.keep_hint]

  win = @friends_win else return
  catch_up()
  if counts_as_hint and not @game.is_won() { charge_for_hint() }
  stand_still()
  @replay = Replay(win)
}

pub fn watch_next() {
  claim never uses Storage.set

  before = @shown_game.street()
  if edit @replay is some(replay) and replay.advance() is some(vowel) {
    set_off(March { before, vowel })
  }
}

pub fn stop_watching() {
  claim never uses Storage.set

  stand_still()
  @replay = none
}

// Takes up whatever another tab has done to this street's game. A tab that was asleep may not have
// heard of that yet, so every move and hint starts here too.
fn catch_up() {
  latest = kept.changed_from(@round.venue, @attempt) else return
  has_moved = latest.game != @game
  if has_moved or not latest.had_hint { @advice = none }
  if has_moved and not @is_watching { stand_still() }

  // A hint couldn't be kept if its street had been removed, or if the browser had no room.
  owes_hint = @had_hint and latest.tally.hints < @attempt.tally.hints
  @attempt = latest
  if owes_hint and @game.is_in_progress() { charge_for_hint() }
}

// Walkouts and stars are saved here alone, and never while a friend's game is being watched.
fn keep_move() {
  proved require @replay is none

  if friends.was_removed(@round.venue) { friends.note_opened(@round) }
  kept.keep_move(@round.venue, @attempt)
  if @game.is_won() { progress.record(@round.venue, @earned) }
}

fn charge_for_hint() {
  @attempt = @attempt.hinted()
  if not friends.was_removed(@round.venue) { kept.keep_hint(@round.venue, @attempt) }
}

fn set_off(walkout: March) {
  act_out(walkout, 1.0)
  voices.accompany(walkout)
}

fn stand_still() {
  act_out.stop()
  @march = none
  @previewed = none
}

action act_out(next: March, speed: F64) {
  restart if running

  // A march that's undone halfway turns round where it is.
  if @march != next {
    @march_time = if speed > 0.0 { 0.0 } else { next.duration() }
  }

  @march = next
  @previewed = none
  if not Window.matches_media("(prefers-reduced-motion: reduce)") {
    var last_frame = await Window.next_frame()
    while 0.0 <= @march_time <= next.duration() {
      now = await Window.next_frame()
      @march_time += speed * (now - last_frame) / 1000.0
      last_frame = now
    }
  }

  @march = none
}
