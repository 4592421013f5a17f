// The address decides which street is being played, so links, Back and reloading all work.
import router
import widgets/toasts
import ./current
import ./kept
import ./link { link_at }
import ./play
import ./progress
import ./round { Venue }

pub view FollowAddress() {
  live fragment = router.fragment()

  task open_round {
    restart on @fragment

    if link_at(@fragment) is some(link) {
      play.start(link)
      return
    }

    if @fragment.is_empty() and kept.left_in_progress() is some(venue) {
      go_to(venue)
      return
    }

    if not @fragment.is_empty() {
      toasts.show(
        "That link doesn’t lead to a street that can be restored. It may have been cut short.",
        kind: :error,
        duration: 12s,
      )
    }

    go_to(:town(progress.first_unfinished else 1))
  }

  <title>"{current.round.title} · The Vowels Walk Out"</title>
}

fn go_to(venue: Venue) { router.replace("#{venue.fragment()}") }
