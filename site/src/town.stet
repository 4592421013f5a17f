// The town's own streets, from the easiest to the hardest.
import ./puzzle { Puzzle }
import ./spelling { vowels_of }
import ./street { Street }

const hardest_par = 9

// A slash separates one sign from the next. The scrambles were chosen so that they spell words.
pub data TownStreet { name: Text, goal: Text, garbled: Text, pickets: Text, tip: Text }

pub const streets: List<TownStreet> = [
  TownStreet {
    name: "Serif Lane",
    goal: "BATS/HATS",
    garbled: "BUTS/HOTS",
    pickets: "AA",
    tip: "Mend the signs! Call a vowel out on strike: it joins the back of the picket line, and the front picket takes its place.",
  },
  TownStreet {
    name: "Cobblers’ Row",
    goal: "BOOTS/SOCKS/CAPS",
    garbled: "BOATS/SACKS/COPS",
    pickets: "AEO",
    tip: "Every copy walks out, even the ones that were right. Things may get worse before they get better.",
  },
  TownStreet {
    name: "Stationers’ Yard",
    goal: "PENS/MAPS/BAGS",
    garbled: "PANS/MOPS/BEGS",
    pickets: "OAE",
    tip: "A picket in a wrong place isn’t a disaster. It can walk out again with its friends.",
  },
  TownStreet {
    name: "Elevenses Street",
    goal: "BUNS/CHIPS/NUTS/TEA",
    garbled: "BANS/CHOPS/NITS/TOE",
    pickets: "EUU",
    tip: "Today’s strikers are tomorrow’s pickets, so think about who you’ll need next.",
  },
  TownStreet {
    name: "Lone Picket Mews",
    goal: "CLOCKS/BELLS/LAMPS/RUGS",
    garbled: "CLICKS/BOLLS/LUMPS/RAGS",
    pickets: "E",
    tip: "There’s only one picket. Whose place does it want?",
  },
  TownStreet {
    name: "Hobby Horse Hill",
    goal: "BOOKS/STAMPS/DRUMS/PETS",
    garbled: "BEAKS/STUMPS/DRAMS/POTS",
    pickets: "AIO",
    tip: "Every vowel that’s in a wrong place has to be called at least once.",
  },
  TownStreet {
    name: "Larder Walk",
    goal: "BREAD/BUTTER/JAM/PEARS",
    garbled: "BRAID/BETTER/JIM/PAIRS",
    pickets: "AUE",
    tip: "Sometimes the same vowel has to walk out twice.",
  },
  TownStreet {
    name: "The Promenade",
    goal: "HOT DOGS/FUN FAIR/BOATS/CHIPS",
    garbled: "HAT DIGS/FAN FEAR/BOUTS/CHOPS",
    pickets: "AOIE",
    tip: "Vacancies are filled in reading order, so the front picket always gets the first.",
  },
  TownStreet {
    name: "Vanity Parade",
    goal: "HAIR CUT/GEMS/JEANS/SOAP",
    garbled: "HEAR COT/GAMS/JOINS/SOUP",
    pickets: "EAO",
    tip: "Try working backward. Which walkout could be the last?",
  },
  TownStreet {
    name: "Menagerie Road",
    goal: "BIRD SEED/PET FOOD/DUCKS/CATS",
    garbled: "BARD SAID/PAT FEUD/DECKS/COTS",
    pickets: "AEO",
    tip: "When strikers outnumber the pickets, the extra ones come straight back to work.",
  },
  TownStreet {
    name: "Little Italics",
    goal: "PASTA/CHEESE/RED WINE/SOUP",
    garbled: "PESTO/CHOOSE/RID WANE/SOAP",
    pickets: "EUE",
    tip: "Somebody has already ordered the soap.",
  },
  TownStreet {
    name: "General Strike Square",
    goal: "LOST & FOUND/BANK/DINER/GOLF BALLS",
    garbled: "LAST & FIEND/BONK/DONER/GULF BELLS",
    pickets: "EOA",
    tip: "Everybody out. Settle this one, and the whole town goes back to work.",
  },
]

pub const numbers: List<Int> = List.filled_by(streets.size, index => index + 1)

pub fn TownStreet.puzzle(self) -> Puzzle {
  start = Street { letters: spelled(@garbled), pickets: vowels_of(@pickets) }
  Puzzle.within_par(start, spelled(@goal), hardest_par)
    else panic("a street in town can't be restored")
}

fn spelled(signs: Str) -> List<Char> { signs.replace("/", "\n").chars.list() }
