// What an address leads to: a street, and perhaps a friend's result on it.
import ./round { Round, round_at }
import ./win { Win }

pub data Link { round: Round, friends_win: Win? = none }

// `street` is the fragment of the street's own address.
pub fn result_fragment(street: Str, win: Win) -> Text {
  claim parts_of(result) == (Parts { street, code: win.code() })

  "result-{street}.{win.code()}"
}

data Parts { street: Text, code: Text }

fn parts_of(fragment: Str) -> Parts? {
  (street, some(code)) = (try fragment.strip_prefix("result-")).cut_last('.') else return none
  Parts { street, code }
}

pub fn link_at(fragment: Str) -> Link? {
  // A street's own address opens that street and no result, as it always has.
  claim if round_at(fragment) is some(round) { result == (Link { round }) }

  // A result is always a win on the street that it opens.
  claim if result is some(link) and link.friends_win is some(win) {
    win.game.puzzle == link.round.puzzle
  }

  parts = parts_of(fragment) else return Link { round: try round_at(fragment) }
  round = try round_at(parts.street)
  win = try Win.from_code(round.puzzle, parts.code)
  Link { round, friends_win: win }
}

// Every result opens on its own street, as exactly the game that was sent.
pub proof fn every_result_opens(street: Str, round: Round, sent: Win) {
  require round_at(street) == round and sent.game.puzzle == round.puzzle
  claim if result_fragment(street, sent) returns fragment {
    if link_at(fragment) returns opened { opened == (Link { round, friends_win: sent }) }
  }
}
