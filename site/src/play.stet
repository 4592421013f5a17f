// The game that's being played. A move changes the game at once, and its march only shows it.
import ./game { Advice, Game, stars }
import ./march { March }
import ./progress
import ./round { Round, town_round }
import ./street { Vowel }
import ./voices

const rewind_speed = -2.5

pub var round = town_round(1)
pub var game = Game(@round.puzzle)
pub var march: March? = none
pub var march_time = 0.0
pub var previewed: Vowel? = none
pub var advice: Advice? = none
pub var had_hint = false

// The game is the round's own.
tested claim @game.puzzle == @round.puzzle

// A hint that's showing is the one that asking now would give, so all that's proved of it is true.
tested claim @advice is none or @advice == @game.advice()

// Customers don't react to a walkout until everyone has landed.
pub live settled_street = @march?.before else @game.street()
pub live is_celebrating = @game.is_won() and @march is none
pub live suggested = if @advice is some(:go_on(way)) { way.first() } else { none }
pub live earned = stars(@game.calls.size, @game.puzzle.par(), @had_hint)

pub fn start(next: Round) {
  @round = next
  start_over()
}

pub fn preview(vowel: Vowel?) { @previewed = vowel }

pub fn call_out(vowel: Vowel) {
  before = @game.street()
  if not @game.call(vowel) { return }
  @advice = none
  if @game.is_won() { progress.record(@round.venue, @earned) }
  walkout = March { before, vowel }
  act_out(walkout, 1.0)
  voices.accompany(walkout)
}

pub fn undo() {
  vowel = @game.undo() else return

  // A hint to undo stays until it's been carried out, but a quick way may open before then.
  has_more_to_undo = @advice is some(:take_back(walkouts)) and walkouts > 1
  @advice = if has_more_to_undo { @game.advice() } else { none }
  act_out(March { before: @game.street(), vowel }, rewind_speed)
}

pub fn start_over() {
  act_out.stop()
  @march = none
  @previewed = none
  @advice = none
  @had_hint = false
  @game = Game(@round.puzzle)
}

pub fn ask_for_hint() {
  @advice = @game.advice()
  if @advice is not none { @had_hint = true }
}

action act_out(next: March, speed: F64) {
  restart if running

  // A march that's undone halfway turns round where it is.
  if @march != next {
    @march_time = if speed > 0.0 { 0.0 } else { next.duration() }
  }

  @march = next
  @previewed = none
  if not Window.matches_media("(prefers-reduced-motion: reduce)") {
    var last_frame = await Window.next_frame()
    while 0.0 <= @march_time <= next.duration() {
      now = await Window.next_frame()
      @march_time += speed * (now - last_frame) / 1000.0
      last_frame = now
    }
  }

  @march = none
}
