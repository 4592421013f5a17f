// The address decides which street is being played, so links, Back and reloading all work.
import router
import widgets/toasts
import ./kept
import ./play
import ./progress
import ./round { round_at }

pub view FollowAddress() {
  live fragment = router.fragment()

  task open_round {
    restart on @fragment

    if round_at(@fragment) is some(round) {
      play.start(round)
      return
    }

    if @fragment.is_empty() and kept.left_in_progress() is some(venue) {
      router.replace("#{venue.fragment()}")
      return
    }

    if not @fragment.is_empty() {
      toasts.show(
        "That link doesn’t lead to a street that can be restored. It may have been cut short.",
        kind: :error,
        duration: 12s,
      )
    }

    router.replace("#street-{progress.first_unfinished else 1}")
  }

  <title>"{play.round.title} · The Vowels Walk Out"</title>
}
