pub fn street(signs: Str, pickets: Str) -> Street {
  Street { letters: signs.chars.list(), pickets: calls(pickets) }
}

pub fn calls(text: Str) -> List<Vowel> { text.chars.list().filter_map(letter => Vowel.of(letter)) }

test "vacancies are filled from the front of the line, in reading order across the signs" {
  expect street("BOOTS\nHOTS", "EAIU").after('O') == street("BEATS\nHITS", "UOOO")
}

test "strikers come straight back when the line is shorter than the walkout" {
  expect street("BANANAS", "O").after('A') == street("BONANAS", "A")
}

test "a picket that's a copy of the striking vowel keeps its turn" {
  expect street("HATS\nMAPS", "OAE").after('A') == street("HOTS\nMAPS", "EAA")
}

test "only a vowel that's on a sign can be called out" {
  expect vowels.filter(vowel => street("HATS\nTOYS", "E").can_call(vowel)) == calls("AO")
}

expect not is_vowel('Y') and not is_vowel('É')
