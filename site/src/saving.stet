// What's saved when a street is opened, moved in or charged for a hint.
//
// One tab may remove a friend's street while another is still on it. That whole rule is here:
// - A move lists the street again, with the game of the tab that moved.
// - A hint doesn't, so its cost waits in that tab, and is charged to the game that's next saved.
// - Opening the street before any move starts it afresh, in every tab.
import ./attempt { Attempt }
import ./friends
import ./kept
import ./progress
import ./round { Round, Venue }
import ./watching

// Returns the street's game.
pub fn open(round: Round) -> Attempt {
  attempt = kept.attempt_at(round)

  // A tab that still has the removed game only gives it up when another is saved.
  if friends.is_unlisted(round.venue) { kept.keep_opened(round.venue, attempt) }
  friends.note_opened(round)
  attempt
}

// Walkouts and stars are saved here alone, and never while a friend's game is being watched.
pub fn keep_move(round: Round, attempt: Attempt) {
  proved require watching.replay is none

  if friends.is_unlisted(round.venue) { friends.note_opened(round) }
  kept.keep_move(round.venue, attempt)
  if attempt.game.is_won() { progress.record(round.venue, attempt.stars()) }
}

// Returns the game with the hint's cost.
pub fn charge_for_hint(venue: Venue, attempt: Attempt) -> Attempt {
  hinted = attempt.hinted()
  if not friends.is_unlisted(venue) { kept.keep_hint(venue, hinted) }
  hinted
}

// The game that another tab saved, with the cost of a hint that this tab took but couldn't save,
// because the street had been removed or the browser had no room.
pub fn charge_unsaved_hint(venue: Venue, ours: Attempt, theirs: Attempt) -> Attempt {
  was_unsaved = ours.had_hint and theirs.tally.hints < ours.tally.hints
  if was_unsaved and theirs.game.is_in_progress() { charge_for_hint(venue, theirs) } else { theirs }
}
