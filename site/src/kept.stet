// Each street's game, from one visit to the next.
import ./attempt { Attempt }
import ./cupboard
import ./round { Round, Venue, round_at }

const last_moved_key = "last-moved"

fn key_of(venue: Venue) -> Text { "game/{venue.fragment()}" }

pub fn attempt_at(round: Round) -> Attempt {
  Attempt.resumed(round.puzzle, cupboard.get(key_of(round.venue)) else "")
}

// Keeps the whole game, in place of whatever any tab kept for that street.
pub fn keep_move(venue: Venue, attempt: Attempt) {
  cupboard.supersede(key_of(venue), attempt.written())
  cupboard.supersede(last_moved_key, venue.fragment())
}

// A hint isn't a move, so the kept walkouts stay, and so does a win that another tab has made.
pub fn keep_hint(round: Round) {
  attempt = attempt_at(round)
  if attempt.game.is_won() { return }
  cupboard.put(key_of(round.venue), Attempt { ..attempt, had_hint: true }.written())
}

// The street that was last moved in, if its game is in progress.
pub fn left_in_progress() -> Venue? {
  round = try round_at(try cupboard.get(last_moved_key))
  if attempt_at(round).game.is_in_progress() { round.venue } else { none }
}
