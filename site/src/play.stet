// What the player can do on a street. A move changes the game at once, and its march only shows it.
import ./attempt { Attempt }
import ./current
import ./hints
import ./kept
import ./link { Link }
import ./march { March }
import ./marching
import ./street { Vowel }
import ./watching

pub type Request = call_out(Vowel) | undo | start_over | hint

// The game as it was when this tab last cleared its walkouts.
var cleared: Attempt? = none

live brought_back = if @cleared is some(cleared) {
  current.attempt.bringing_back(cleared)
} else {
  none
}

pub live can_bring_back = @brought_back is not none

pub fn start(link: Link) {
  if link.round.venue != current.round.venue { @cleared = none }
  watching.offer(link.friends_win)
  current.open(link.round)
  marching.stand_still()
}

pub fn preview(vowel: Vowel?) {
  if not watching.is_on { marching.preview(vowel) }
}

// Whatever the player asks for goes on from the game as other tabs have left it, and does nothing
// while a friend's game is being watched.
pub fn carry_out(request: Request) {
  current.catch_up()
  if watching.is_on { return }
  match request {
    :call_out(vowel) => call_out(vowel)
    :undo => if @brought_back is some(whole) { bring_back(whole) } else { take_back_walkout() }
    :start_over => start_over()
    :hint => ask_for_hint()
  }
}

fn call_out(vowel: Vowel) {
  proved require watching.replay is none

  walkout = March { before: current.game.street(), vowel }
  var next = current.attempt
  if not next.call(vowel) { return }
  current.move_to(next)
  marching.set_off(walkout)
}

fn take_back_walkout() {
  proved require watching.replay is none

  var next = current.attempt
  vowel = next.game.undo() else return
  current.move_to(next, change: :walkout_taken_back)
  marching.rewind(March { before: current.game.street(), vowel })
}

fn start_over() {
  proved require watching.replay is none

  has_walkouts = not current.game.calls.is_empty()
  if has_walkouts { @cleared = current.attempt }

  // With nothing to forget, it isn't a move.
  if has_walkouts or current.had_hint { current.move_to(current.attempt.started_over()) }
  marching.stand_still()
}

fn bring_back(whole: Attempt) {
  proved require watching.replay is none

  @cleared = none
  current.move_to(whole)
  marching.stand_still()
}

fn ask_for_hint() {
  hints.give(current.game)
  if hints.advice is not none { current.charge_for_hint() }
}

pub fn watch(counts_as_hint: Bool) {
  // All that watching ever saves is a hint's cost.
  claim never uses Storage.set except [kept.keep_hint]

  win = watching.friends_win else return
  current.catch_up()
  if counts_as_hint and not current.game.is_won() { current.charge_for_hint() }
  watching.begin(win)
}
