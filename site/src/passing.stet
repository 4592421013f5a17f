// When a game may be passed on, and the address that it's passed on as.
import ./challenge { Challenge, every_link_opens }
import ./game { Game }
import ./link { link_at }
import ./round { Venue }
import ./solver { Impasse, is_restorable, promised_reach, restores }
import ./street { Vowel }

pub type Refusal = watching | no_walkouts | won | no_way(Impasse)

// What follows the # in a friend's link to the street as the game has left it.
pub fn passed_fragment(game: Game, is_secret: Bool, is_watching: Bool) -> Text fails Refusal {
  spec may_pass = not is_watching and game.calls.size >= 1 and not game.is_won()
  claim if succeeds { may_pass }
  claim if may_pass and is_restorable(game.street(), game.puzzle.goal, promised_reach) { succeeds }

  // Nobody is sent a link that won't open, or that opens as some other street.
  claim if succeeds {
    if link_at(result) returns opened {
      opened is some(link)
        and link.round.venue is :friend(_)
        and link.round.puzzle.start == game.street()
        and link.round.puzzle.goal == game.puzzle.goal
        and link.round.is_secret == is_secret
        and link.friends_win is none
    }
  }

  // Nobody is told that a street is wrecked while they could still win it.
  claim if fails :no_way(:wrecked) {
    every calls: List<Vowel> { not restores(game.street(), calls, game.puzzle.goal) }
  }

  if is_watching { fail :watching }
  if game.calls.is_empty() { fail :no_walkouts }
  if game.is_won() { fail :won }
  challenge = Challenge.continuing(game, is_secret) catch impasse { fail :no_way(impasse) }
  proof every_link_opens(challenge)
  Venue.friend(challenge.code()).fragment()
}
