import ./play
import ./street { is_vowel }

const title = "THE VOWELS WALK OUT"

pub view Masthead(children: view()) {
  <header>
    <h1 aria-label="The Vowels Walk Out">
      for at, letter in title.chars.list() key at {
        if is_vowel(letter) { <span class="vowel-{letter}">"{letter}"</span> } else { "{letter}" }
      }
    </h1>
    <h2>{play.round.title}</h2>
    <nav>children()</nav>
  </header>
}
