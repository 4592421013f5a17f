// The most stars that the player has won on each street, kept in the browser.
import json { Json }
import storage
import ./cupboard
import ./game { Stars }
import ./round { Venue }
import ./town

// A street's key is its address.
data Progress { stars: Map<Text, Stars> = Map() }
Progress is Json

live saved = storage.slot(cupboard.stars_slot, Progress {})

pub live first_unfinished = town.numbers.first_where(number => stars_at(:town(number)) == 0)

pub fn stars_at(venue: Venue) -> Int {
  if @saved.value.stars.get(venue.fragment()) is some(stars) { stars } else { 0 }
}

pub fn record(venue: Venue, stars: Stars) {
  key = venue.fragment()
  @saved.change(it => it.stars[key] = max(it.stars.get(key) else stars, stars))
}

pub fn forget(venue: Venue) {
  key = venue.fragment()
  @saved.change(it => _ = it.stars.swap_remove(key))
}
