// The controls under the street.
import icons { Icon }
import ./current
import ./hints
import ./notices { commentary, hint, started_over, verdict }
import ./panels
import ./play
import ./sharing { PassButton, ShareButton }
import ./stars { StarRow }
import ./street { Vowel, vowels }
import ./watching

// Only the latest walkouts are listed, so that the dock keeps its size.
const trail_length = 10

live notice = if watching.replay is some(replay) {
  commentary(replay)
} else if current.is_celebrating {
  verdict(current.game, current.had_hint)
} else if hints.advice is some(advice) {
  hint(advice)
} else if play.can_bring_back {
  started_over
} else {
  current.round.tip
}

pub view Dock() {
  <section class="dock" aria-label="Controls" tabindex="-1">
    <p class="notice" role="status">{@notice}</p>
    <Score/>
    if watching.is_on {
      <WatchControls/>
    } else if current.is_celebrating {
      <Result/>
    } else {
      <div class="calls">
        for vowel in vowels { <CallButton vowel={vowel}/> }
      </div>
    }
    <Tools/>
  </section>
}

view Result() {
  <div class="result">
    <StarRow count={current.attempt.stars()}/>
    if current.round.next_street() is some(venue) {
      <a class="button primary" href="#{venue.fragment()}" autofocus>
        "Next street"<Icon name={icons.arrow_right}/>
      </a>
    } else if current.round.venue is :friend(_) {
      <button class="primary" autofocus on.click={panels.open(:workshop)}>"Send one back"</button>
    } else {
      <button class="primary" autofocus on.click={panels.open(:streets)}>"More streets"</button>
    }
    <ShareButton class="share"/>
  </div>
}

// Next keeps the focus at the end, so that one press too many doesn't stop the watching.
view WatchControls() {
  <div class="calls remote">
    <button
      id="next"
      class="primary"
      aria-disabled={current.shown_game.is_won()}
      on.click={watching.next()}
    >
      "Next"<Icon name={icons.step_forward}/>
    </button>
    <button
      on.click={
        watching.stop()
        Window.focus("watch")
      }
    >
      "Stop watching"
    </button>
  </div>
}

view Score() {
  calls = current.shown_game.calls

  <div class="score">
    <p id="score">
      <strong>{calls.size.with_noun("walkout", "walkouts")}</strong>
      " · par {current.game.puzzle.par()}"
    </p>
    <ol class="trail" aria-label="Latest walkouts">
      for turn, vowel in calls if turn >= calls.size - trail_length key turn {
        <li class="vowel-{vowel}">"{vowel}"</li>
      }
    </ol>
  </div>
}

view CallButton(vowel: Vowel) {
  <button
    class="plain call vowel-{vowel}"
    class.suggested={hints.suggested == vowel}
    aria-label="Call out {vowel}"
    aria-disabled={not current.game.can_call(vowel)}
    on.click={play.carry_out(:call_out(vowel))}
    on.pointerenter={play.preview(vowel)}
    on.pointerleave={play.preview(none)}
    on.focus={play.preview(vowel)}
    on.blur={play.preview(none)}
  >
    "{vowel}"
    <small>"×{current.game.street().letters.count(letter => letter == vowel)}"</small>
  </button>
}

view Tools() {
  is_fresh = current.game.calls.is_empty()

  <div class="tools">
    <button
      class="ghost"
      disabled={watching.is_on or (is_fresh and not play.can_bring_back)}
      on.click={play.carry_out(:undo)}
    >
      <Icon name={icons.undo_2}/>"Undo"
    </button>
    <button
      class="ghost"
      disabled={watching.is_on or (is_fresh and not current.had_hint)}
      on.click={play.carry_out(:start_over)}
    >
      <Icon name={icons.rotate_ccw}/>"Start over"
    </button>
    <button
      class="ghost"
      disabled={watching.is_on or current.game.is_won()}
      on.click={play.carry_out(:hint)}
    >
      <Icon name={icons.lightbulb}/>"Hint"
    </button>
    <PassButton class="ghost"/>
  </div>
}
