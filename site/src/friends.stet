// The list of friend's streets. Each has its own key, so that tabs can't lose each other's.
import ./challenge { Challenge, Glimpse, glimpse_of }
import ./cupboard
import ./kept
import ./progress
import ./round { Round, Venue }

pub const max_listed = 30

pub data Listing { key code: Text, glimpse: Glimpse, par: Int }

// Each street that's opened gets a higher number than the rest. A damaged one counts as the oldest.
fn turn_of(code: Str) -> Int {
  u32.of((cupboard.get(:turn(code)) else "").to_int() else 0) else 0
}

fn codes_latest_first() -> List<Text> {
  cupboard.codes_with_a_turn()
    .map(code => (turn_of(code), code))
    .sorted()
    .reversed()
    .map(((_, code)) => code)
}

pub fn listed() -> List<Listing> {
  codes_latest_first()
    .filter_map(code => Listing { code, glimpse: try glimpse_of(code), par: try par_of(code) })
}

// A street that was passed on can take a moment to solve, so its par is kept for the list.
fn par_of(code: Str) -> Int? {
  if (cupboard.get(:par(code)) else "").to_int() is some(par) and par >= 1 { return par }
  (try Challenge.from_code(code)).puzzle.par()
}

// Puts a friend's street at the top of the list, which may push the oldest off.
pub fn note_opened(round: Round) {
  :friend(code) = round.venue else return
  others = codes_latest_first().filter(other => other != code)
  latest = if others.first() is some(first) { turn_of(first) } else { 0 }
  cupboard.put(:turn(code), "{latest + 1}")
  cupboard.put(:par(code), "{round.puzzle.par()}")
  for place, other in others {
    if place >= max_listed - 1 { remove(other) }
  }
}

// Whether it's a friend's street that has been removed, or that has never been opened.
pub fn is_unlisted(venue: Venue) -> Bool {
  venue is :friend(code) and cupboard.get(:turn(code)) is none
}

pub fn remove(code: Str) {
  kept.forget(:friend(code))
  progress.forget(:friend(code))
  cupboard.remove(:par(code))
  cupboard.remove(:turn(code))
}
