// The form that scrambles phrases for a friend. It's kept in the browser, so that closing it,
// trying the street or reloading loses nothing.
import icons { Icon }
import json { Json }
import storage
import widgets/toasts
import ./challenge { Challenge }
import ./copying { copy_link, link_start }
import ./cupboard
import ./panel_frame { PanelFrame }
import ./panels
import ./quote { InPaintedOrder, Quote, Quoted }
import ./round { Venue }
import ./scrambler { Difficulty }
import ./spelling { letters_of, signs_of }
import ./wording { max_sign_length, max_signs, problem_with, tidy }

const examples: List<Text> = ["Happy birthday", "Dear Susan", "Cake at five", "Bring a fork"]

type Phrases = List<Text> where it.size == max_signs

data Order { signs: List<Text>, difficulty: Difficulty }

// `code` is none if the order couldn't be scrambled.
data Job { order: Order, code: Text? }

data Form {
  phrases: Phrases = List.filled(max_signs, ""),
  difficulty: Difficulty = :dispute,
  is_secret: Bool = false,
  last_job: Job? = none,
}

Form is Json

live saved = storage.slot(cupboard.form_slot, Form {}, shows_notice: false)
live form = @saved.value

live order = Order {
  signs: @form.phrases.map(phrase => tidy(phrase)).filter(sign => sign != ""),
  difficulty: @form.difficulty,
}

fn run_job() {
  challenge =
    Challenge.scrambled(letters_of(@order.signs), @order.difficulty, Random.below(1_000_000))
  job = Job { order: @order, code: challenge.map(made => made.code()) }
  @saved.change(it => it.last_job = copy job)
}

// The link is already showing, so a refusal needs no dialog.
action copy_offer(link: Text) {
  skip if running

  if not await copy_link(link) {
    toasts.show(
      "This browser wouldn’t copy it. Select the link, and copy it by hand.",
      kind: :error,
    )
  }
}

pub view Workshop() {
  <PanelFrame title="Scramble for a friend">
    <form
      on.submit={
        run_job()
        Window.scroll_into_view("outcome")
      }
    >
      <p>
        "Write up to {max_signs} signs, of up to {max_sign_length} characters each. The sign shop will get them wrong."
      </p>
      <div class="pairs">
        for index in 0..max_signs {
          <label>
            "Sign {index + 1}"
            <input
              value={@form.phrases[index]}
              on.input={@saved.change(it => it.phrases[index] = copy value)}
              placeholder="e.g. {examples[index]}"
              autocomplete="off"
              autofocus={index == 0}
            />
          </label>
        }
      </div>
      <Options/>
      <footer>
        <button type="button" class="ghost" on.click={@saved.set(Form {})}>
          <Icon name={icons.eraser}/>"Clear"
        </button>
        <button class.primary={@form.last_job?.order != @order}>
          <Icon name={icons.shuffle}/>"Scramble"
        </button>
      </footer>
    </form>
    <Outcome/>
  </PanelFrame>
}

view Options() {
  <div class="pairs">
    <label>
      "How much trouble"
      <select value={@form.difficulty} on.change={@saved.change(it => it.difficulty = value)}>
        for choice in Difficulty.all {
          <option value={choice.name}>"{choice.label}: up to {choice.par} walkouts"</option>
        }
      </select>
    </label>
    <label>
      <input
        type="checkbox"
        role="switch"
        checked={@form.is_secret}
        on.change={@saved.change(it => it.is_secret = checked)}
      />
      "Make my friend guess the wording"
    </label>
  </div>
}

// A scramble is shown only while the form still says what it was made from.
view Outcome() {
  job = @form.last_job else return

  if job.order != @order { return }

  // A kept code is checked as any link is, and has to have the form's own wording.
  if job.code is some(code)
      and Challenge.from_code(code) is some(challenge)
      and challenge.puzzle.goal == letters_of(@order.signs) {
    <Offer challenge={challenge.with_secrecy(@form.is_secret)}/>
  } else {
    reason =
      problem_with(job.order.signs) else "The sign shop found no scramble this time. Try again."
    <p id="outcome" class="alert danger" role="alert"><InPaintedOrder>{reason}</InPaintedOrder></p>
  }
}

view Offer(challenge: Challenge) {
  var start = link_start()
  live fragment = Venue.friend(challenge.code()).fragment()
  live link = @start + @fragment

  puzzle = challenge.puzzle

  <div id="outcome" class="offer">
    <ul>
      for index, sign in signs_of(puzzle.start.letters) key index {
        <li><Quoted quote={Quote([sign])}/></li>
      }
    </ul>
    <p role="status">
      <Icon name={icons.badge_check}/>
      " Checked: it can be restored in {puzzle.par().with_noun("walkout", "walkouts")}, and no fewer."
    </p>
    <div class="sharing">
      <input aria-label="Link" readonly value={@link}/>
      <button class="primary" on.click={copy_offer(@link)}>
        <Icon name={icons.link}/>"Copy link"
      </button>
      <a class="button" href="#{@fragment}" on.click={panels.close()}>"Try it"</a>
    </div>
  </div>
}
