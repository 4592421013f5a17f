import ./spelling { letters_of, text_of }

// The brief's rule, written out again on plain text.
fn model_walkout(signs: Str, line: Str, vowel: Str) -> (Text, Text) {
  between = signs.split_text(vowel).list()
  strikers = between.size - 1
  queue = line + vowel.repeat(strikers)
  var filled = "{between[0]}"
  for n in 0..strikers { filled.add("{Char(queue[n])}{between[n + 1]}") }
  (filled, queue[strikers..])
}

// Tries every sequence, with no shortcuts.
fn model_can_win(signs: Str, line: Str, goal: Str, walkouts: Int) -> Bool {
  if signs == goal { return true }
  walkouts > 0 and vowels.any(vowel => {
    (next_signs, next_line) = model_walkout(signs, line, "{vowel}")
    model_can_win(next_signs, next_line, goal, walkouts - 1)
  })
}

test "any wording gets a scramble, which a plain model restores at par and no sooner" (
  first: u8,
  rest: List<u8>,
  seed: u16,
) {
  alphabet = "AEIOUAEOBT \n".chars.list()
  var goal: List<Char> = rest[..min(rest.size, 80)].map(n => alphabet[n % alphabet.size])
  goal.push(vowels[first % 5])
  puzzle = scramble(goal, 4, seed) else panic("no scramble was found")

  (signs, line) = (text_of(puzzle.start.letters), puzzle.start.pickets.map(v => "{v}").join(""))
  expect model_can_win(signs, line, text_of(goal), puzzle.par())
  expect not model_can_win(signs, line, text_of(goal), puzzle.par() - 1)
}

test "ordinary phrases are made as hard as was asked" {
  goal = letters_of(each(["HI MOM"], ["HAPPY BIRTHDAY", "DEAR SUSAN"], ["WILL YOU", "MARRY ME?"]))
  for difficulty in Difficulty.all {
    expect scramble(goal, difficulty.par, 1)?.par() == difficulty.par
  }
}

test "a street that's all vowels can be scrambled, and one with none can't" {
  expect scramble("AEIOU".repeat(16).chars.list(), max_form_par, each(0..5)) is not none
  expect scramble("RHYTHM".chars.list(), max_form_par, 1) is none
}
