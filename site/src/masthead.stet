import icons { Icon }
import ./current
import ./panels { Panel }
import ./voices
import ./street { is_vowel }

const title = "THE VOWELS WALK OUT"

pub view Masthead() {
  <header>
    <h1 aria-label="The Vowels Walk Out">
      for at, letter in title.chars.list() key at {
        if is_vowel(letter) { <span class="vowel-{letter}">"{letter}"</span> } else { "{letter}" }
      }
    </h1>
    <h2>{current.round.title}</h2>
    <nav>
      <PanelButton panel={:streets} icon={icons.map} label="Streets"/>
      <PanelButton panel={:workshop} icon={icons.paintbrush} label="Scramble for a friend"/>
      <PanelButton panel={:help} icon={icons.book_open} label="Rules"/>
      <button
        class="ghost icon"
        aria-label="Sound"
        aria-pressed={voices.is_on}
        on.click={voices.toggle()}
      >
        <Icon name={if voices.is_on { icons.volume_2 } else { icons.volume_x }}/>
      </button>
    </nav>
  </header>
}

view PanelButton(panel: Panel, icon: icons.Drawing, label: Str) {
  <button class="ghost" aria-label={label} on.click={panels.open(panel)}>
    <Icon name={icon}/><span>{label}</span>
  </button>
}
