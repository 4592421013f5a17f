// The form that scrambles phrases for a friend. Its vars outlast the dialog, so that closing it, or
// trying the street, loses nothing.
import browser
import icons { Icon }
import widgets/toasts
import ./challenge { Challenge }
import ./panel_frame { PanelFrame }
import ./panels
import ./scrambler { Difficulty }
import ./wording { letters_of, max_sign_length, max_signs, problem_with, signs_of, tidy }

const examples: List<Text> = ["Happy birthday", "Dear Susan", "Cake at five", "Bring a fork"]

data Order { signs: List<Text>, difficulty: Difficulty }
data Job { order: Order, challenge: Challenge? }

var phrases: List<Text> = List.filled(max_signs, "")
var difficulty = Difficulty.dispute
var is_secret = false
var last_job: Job? = none

live order = Order {
  signs: @phrases.map(phrase => tidy(phrase)).filter(sign => sign != ""),
  difficulty: @difficulty,
}

fn run_job() {
  challenge = Challenge.scrambled(letters_of(@order.signs), @difficulty, Random.below(1_000_000))
  @last_job = Job { order: @order, challenge }
}

action copy_link(link: Text) {
  skip if running

  if await Clipboard.write(link) {
    toasts.show("Link copied.", kind: :success)
  } else {
    toasts.show(
      "This browser wouldn’t copy it. Select the link, and copy it by hand.",
      kind: :error,
    )
  }
}

pub view Workshop() {
  <PanelFrame title="Scramble for a friend">
    <form
      on.submit={
        run_job()
        Window.scroll_into_view("outcome")
      }
    >
      <p>
        "Write up to {max_signs} signs, of up to {max_sign_length} characters each. The sign shop will get them wrong."
      </p>
      <div class="pairs">
        for index in 0..max_signs {
          <label>
            "Sign {index + 1}"
            <input
              value={edit @phrases[index]}
              placeholder="e.g. {examples[index]}"
              autocomplete="off"
              autofocus={index == 0}
            />
          </label>
        }
      </div>
      <Options/>
      <footer>
        <button class.primary={@last_job?.order != @order}>
          <Icon name={icons.shuffle}/>"Scramble"
        </button>
      </footer>
    </form>
    <Outcome/>
  </PanelFrame>
}

view Options() {
  <div class="pairs">
    <label>
      "How much trouble"
      <select value={edit @difficulty}>
        for choice in Difficulty.all {
          <option value={choice.name}>"{choice.label}: up to {choice.par} walkouts"</option>
        }
      </select>
    </label>
    <label>
      <input type="checkbox" role="switch" checked={edit @is_secret}/>
      "Make my friend guess the wording"
    </label>
  </div>
}

// A scramble is shown only while the form still says what it was made from.
view Outcome() {
  job = @last_job else return

  if job.order != @order { return }

  if job.challenge is some(challenge) {
    <Offer challenge={challenge.with_secrecy(@is_secret)}/>
  } else {
    <p id="outcome" class="alert danger" role="alert">
      {problem_with(job.order.signs) else "The sign shop found no scramble this time. Try again."}
    </p>
  }
}

view Offer(challenge: Challenge) {
  var page_address = "{window.location.href.cut('#').0}"
  live code = challenge.code()
  live link = "{@page_address}#friend-{@code}"

  puzzle = challenge.puzzle

  <div id="outcome" class="offer">
    <ul>
      for index, sign in signs_of(puzzle.start.letters) key index { <li>{sign}</li> }
    </ul>
    <p role="status">
      <Icon name={icons.badge_check}/>
      " Checked: it can be restored in {puzzle.par().with_noun("walkout", "walkouts")}, and no fewer."
    </p>
    <div class="sharing">
      <input aria-label="Link" readonly value={@link}/>
      <button class="primary" on.click={copy_link(@link)}>
        <Icon name={icons.link}/>"Copy link"
      </button>
      <a class="button" href="#friend-{@code}" on.click={panels.close()}>"Try it"</a>
    </div>
  </div>
}
