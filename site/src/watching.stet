// A friend's win that came with the address, and how much of it has been watched. The player's own
// game waits meanwhile.
import ./march { March }
import ./marching
import ./win { Replay, Win }

pub var friends_win: Win? = none
pub var replay: Replay? = none

pub live is_on = @replay is not none

// What's watched is the win that was sent.
tested claim @replay is none or @replay?.win == @friends_win

pub fn offer(win: Win?) {
  @friends_win = win
  @replay = none
}

pub fn begin(win: Win) {
  marching.stand_still()
  @replay = Replay(win)
}

pub fn next() {
  claim never uses Storage.set

  edit watched = @replay else return
  before = watched.game().street()
  if watched.advance() is some(vowel) { marching.set_off(March { before, vowel }) }
}

pub fn stop() {
  claim never uses Storage.set

  marching.stand_still()
  @replay = none
}
