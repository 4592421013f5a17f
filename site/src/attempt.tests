import ./puzzle { sample_puzzle }
import ./street { calls }

// The text of an undamaged record, whether or not its walkouts are legal.
pub fn forged(walkouts: Str, had_hint: Bool = false) -> Text {
  check = checksum(walkouts, had_hint, false)
  json.encode(Record { calls: walkouts, had_hint, is_won: false, check })
}

fn fresh() -> Attempt { Attempt { game: Game(sample_puzzle()) } }

test "any game resumes as it was left" (picks: List<u8>, had_hint: Bool, tally: Tally) {
  var left = Attempt { ..fresh(), had_hint, tally }
  for pick in picks { _ = left.game.call(calls("AEIOU")[pick % 5]) }
  expect Attempt.resumed(sample_puzzle(), left.written()) == left
  expect walkouts_at_a_glance(left.written())
    == (if left.game.is_won() { 0 } else { left.game.calls.size })
}

test "a game that's in players' browsers goes on opening" {
  text = `{"calls":"OU","had_hint":true,"is_won":false,"check":1095174347}`
  kept = Attempt.resumed(sample_puzzle(), text)
  expect kept.game.calls == calls("OU") and kept.had_hint
}

test "a game with an illegal walkout starts afresh, with no hint" {
  expect Attempt.resumed(sample_puzzle(), forged("OUO")).game.is_won()
  walkouts = each("A", "OUE", "OUOA", "OXU", "ou")
  expect Attempt.resumed(sample_puzzle(), forged(walkouts, had_hint: true)) == fresh()
}

test "a game that's cut short or altered starts afresh, even if its walkouts are still legal" {
  text = forged("OU", had_hint: true)
  for length in 0..text.size {
    expect Attempt.resumed(sample_puzzle(), text[..length]) == fresh()
  }

  for (was, now) in [("OU", "O"), ("OU", "UO"), ("true", "false"), ("false", "true")] {
    expect Attempt.resumed(sample_puzzle(), text.replace(was, now)) == fresh()
    expect walkouts_at_a_glance(text.replace(was, now)) == 0
  }
}
