// Each street's one game, which every tab shares, from one visit to the next.
import ./attempt { Attempt, walkouts_at_a_glance }
import ./cupboard
import ./round { Round, Venue, round_at, town_round, venue_at }

fn key_of(venue: Venue) -> cupboard.Key { :game(venue.fragment()) }

pub fn attempt_at(round: Round) -> Attempt {
  Attempt.resumed(round.puzzle, cupboard.get(key_of(round.venue)) else "")
}

// The street's game, unless it's still the one that's `known`. Finding none is no news, since that
// only means that the street was removed, or that the browser wouldn't store its game.
pub fn changed_from(venue: Venue, known: Attempt) -> Attempt? {
  text = try cupboard.get(key_of(venue))
  if text == known.written() { none } else { Attempt.resumed(known.game.puzzle, text) }
}

// If the browser refuses, a reload finds nothing, rather than something out of date.
pub fn keep_move(venue: Venue, attempt: Attempt) {
  cupboard.put(key_of(venue), attempt.written(), older_if_refused: :erase)
  cupboard.put(:last_moved, venue.fragment(), older_if_refused: :erase)
}

// A hint isn't a move, so the street that was last moved in stays as it is.
pub fn keep_hint(venue: Venue, attempt: Attempt) { cupboard.put(key_of(venue), attempt.written()) }

// Nor is opening a street. The claims about `keep_hint` don't apply to this.
pub fn keep_opened(venue: Venue, attempt: Attempt) {
  cupboard.put(key_of(venue), attempt.written())
}

pub fn forget(venue: Venue) { cupboard.remove(key_of(venue)) }

// The street that was last moved in, if its game is in progress.
pub fn left_in_progress() -> Venue? {
  round = try round_at(try cupboard.get(:last_moved))
  if attempt_at(round).game.is_in_progress() { round.venue } else { none }
}

// The number of walkouts on each street whose game is in progress.
pub fn in_progress() -> Map<Venue, Int> {
  var found = Map<Venue, Int>()
  for fragment in cupboard.streets_with_a_game() {
    venue = venue_at(fragment) else continue
    walkouts = walkouts_in_progress(venue)
    if walkouts > 0 { found[venue] = walkouts }
  }

  found
}

// A market takes a moment to draw, and a friend's street to solve. There may be many of them, so
// only the town's games are played again.
fn walkouts_in_progress(venue: Venue) -> Int {
  :town(number) = venue else return walkouts_at_a_glance(cupboard.get(key_of(venue)) else "")
  game = attempt_at(town_round(number)).game
  if game.is_in_progress() { game.calls.size } else { 0 }
}
