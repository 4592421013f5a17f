// The street, and the one move that changes it.

pub type Vowel = Char where is_vowel(it)

pub const vowels: List<Vowel> = ['A', 'E', 'I', 'O', 'U']

pub fn is_vowel(letter: Char) -> Bool {
  // The other claims all rely on this, so they'd follow it if it let a consonant in.
  claim result
    == (letter == 'A' or letter == 'E' or letter == 'I' or letter == 'O' or letter == 'U')

  letter is 'A' | 'E' | 'I' | 'O' | 'U'
}

// `letters` has all the signs in reading order, with a newline between one sign and the next.
// `pickets` has the picket line, front first.
pub data Street { letters: List<Char>, pickets: List<Vowel> }

// A walkout is legal if there's at least one copy of the vowel on a sign.
pub fn Street.can_call(self, vowel: Vowel) -> Bool { @letters.has(vowel) }

pub spec fn copies(letters: [Char], vowel: Char) -> Int { letters.count(letter => letter == vowel) }

pub spec fn Street.headcount(self, vowel: Vowel) -> Int {
  copies(@letters, vowel) + @pickets.count(picket => picket == vowel)
}

// Whether the two read the same, but for which vowel is in each vowel's place.
pub spec fn differ_only_in_vowels(letters: [Char], others: [Char]) -> Bool {
  letters.size == others.size and every at, letter in letters {
    if is_vowel(letter) { is_vowel(others[at]) } else { others[at] == letter }
  }
}

// The street after every copy of `vowel` has left the signs for the back of the line, and letters
// from the front have filled the vacancies.
pub fn Street.after(self, vowel: Vowel) -> Street {
  spec strikers = copies(@letters, vowel)
  spec queue = @pickets + List.filled(strikers, vowel)

  // Only the strikers' places change, so consonants never move, and no vacancy is left open.
  claim result.letters.size == @letters.size
  claim every at, letter in @letters {
    if letter == vowel { is_vowel(result.letters[at]) } else { result.letters[at] == letter }
  }

  // The nth vacancy in reading order goes to the nth in the queue, and the rest wait in order.
  claim every at, letter in @letters {
    if letter == vowel { result.letters[at] == queue[copies(@letters[..at], vowel)] }
  }

  claim result.pickets == queue[strikers..]

  // No vowel is ever lost or gained.
  claim every other: Vowel { result.headcount(other) == @headcount(other) }
  claim never panics

  // With nobody waiting, each striker would walk straight back to its own place.
  if @pickets.is_empty() { return self }

  var letters = @letters, pickets = @pickets
  for at, letter in @letters {
    if letter == vowel {
      letters[at] = pickets.remove(0)
      pickets.push(vowel)
    }
  }

  Street { letters, pickets }
}
