// Sends the player's own win to a friend as a link, or their street as it stands.
import browser
import icons { Icon }
import widgets/toasts
import ./copying { copy_link, link_start }
import ./current
import ./link { result_fragment }
import ./notices { why_not_passed }
import ./panel_frame { PanelFrame }
import ./panels
import ./passing { passed_fragment }
import ./watching
import ./win { Win }

action share() {
  skip if running

  win = Win.checked(current.game) else return
  await hand_over(result_fragment(current.round.venue.fragment(), win), "Your result")
}

action pass_on() {
  // The street may have changed since a press that's still waiting for the clipboard.
  restart if running

  // Every move and hint is saved, so this rules them all out.
  claim never uses Storage.set

  fragment = passed_fragment(current.game, current.round.is_secret, watching.is_on) catch refusal {
    toasts.show(why_not_passed(refusal), duration: 8s)
    return
  }

  await hand_over(fragment, "Your street as it stands")
}

fn hand_over(fragment: Text, title: Text) {
  link = link_start() + fragment
  if not await copy_link(link) { panels.open(:copy_by_hand(title, link)) }
}

pub view ShareButton(...button) {
  <button disabled={Win.checked(current.game) is none} on.click={share()} ...>
    "Share my result"
  </button>
}

// It's never disabled, so that it can say why there's no link.
pub view PassButton(...button) {
  <button on.click={pass_on()} ...><Icon name={icons.send}/>"Pass it on"</button>
}

pub view CopyByHand(title: Str, link: Str) {
  <PanelFrame title={title}>
    <label>
      "This browser wouldn’t copy the link. Select it, and copy it by hand."
      <input readonly autofocus value={link} on.mount={element.select()}/>
    </label>
  </PanelFrame>
}
