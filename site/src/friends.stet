// The list of friend's streets. Each has its own key, so that tabs can't lose each other's.
import ./cupboard
import ./kept
import ./progress
import ./round { Round, Venue, round_at }

pub const max_listed = 30

const friend_prefix = "friend/"

// Each street that's opened gets a higher number than the rest. A damaged one counts as the oldest.
fn turn_of(code: Str) -> Int {
  u32.of((cupboard.get(friend_prefix + code) else "").to_int() else 0) else 0
}

fn codes_latest_first() -> List<Text> {
  cupboard.keys_after(friend_prefix)
    .map(code => (turn_of(code), code))
    .sorted()
    .reversed()
    .map(((_, code)) => code)
}

pub fn listed() -> List<Round> {
  codes_latest_first().filter_map(code => round_at(Venue.friend(code).fragment()))
}

// Puts a friend's street at the top of the list, which may push the oldest off.
pub fn note_opened(venue: Venue) {
  :friend(code) = venue else return
  others = codes_latest_first().filter(other => other != code)
  latest = if others.first() is some(first) { turn_of(first) } else { 0 }
  cupboard.put(friend_prefix + code, "{latest + 1}")
  for place, other in others {
    if place >= max_listed - 1 { remove(other) }
  }
}

// Another tab may remove the street that's being played.
pub fn was_removed(venue: Venue) -> Bool {
  venue is :friend(code) and cupboard.get(friend_prefix + code) is none
}

pub fn remove(code: Str) {
  kept.forget(:friend(code))
  progress.forget(:friend(code))
  cupboard.remove(friend_prefix + code)
}
