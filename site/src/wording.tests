expect tidy("  fish \t&\n chips ") == "FISH & CHIPS"
expect tidy("cafe\u{301}\u{a0}noir") == "CAFÉ NOIR"
expect signs_of(letters_of(["RED WINE", "TEA"])) == ["RED WINE", "TEA"]

test "signs need a vowel between them, and have to fit the street" {
  expect problem_with(["GYM", "TEA"]) is none
  expect problem_with(["A".repeat(20)]) is none
  expect problem_with(["A".repeat(21)]) is not none
  expect problem_with(["A", "B", "C", "D", "E"]) == "A street has room for 4 signs."
  expect problem_with([]) == "Write at least one sign."
  expect problem_with(["GYM"]) == "Nobody can walk out. Use an A, E, I, O or U."
}

test "whatever is typed, each phrase makes just one sign" (first: Text, second: Text) {
  signs: List<Text> = [tidy("{first}\n{second}"), tidy(second)]
  expect signs_of(letters_of(signs)) == signs
}
