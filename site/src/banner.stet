// The strip above the street that tells of a friend's result, and offers to show it.
import icons { Icon }
import widgets/dialog
import ./current
import ./notices { boast }
import ./play
import ./progress
import ./watching
import ./win { Win }

pub view Banner(win: Win) {
  action ask_to_watch() {
    skip if running

    counts_as_hint = progress.stars_at(current.round.venue) == 0
    if counts_as_hint {
      spoiler = if current.round.is_secret { " It also gives the secret wording away." } else { "" }
      is_accepted = await dialog.confirm(
        "Watching counts as a hint",
        detail: "Your own game here could then earn two stars at most, until you start over.{spoiler}",
        accept: "Watch anyway",
        decline: "Not now",
      )
      if not is_accepted { return }
    }

    play.watch(counts_as_hint)
    Window.focus("next")
  }

  <aside class="banner" class.watching={watching.is_on} aria-label="A friend’s result">
    if watching.is_on {
      <p><Icon name={icons.eye}/>" You’re watching a friend’s game"</p>
    } else {
      <p>{boast(win)}</p>
      <button id="watch" class="primary" on.click={ask_to_watch()}>
        <Icon name={icons.eye}/>"Watch"
      </button>
    }
  </aside>
}
