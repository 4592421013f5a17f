// Sends the player's own win to a friend, as a link.
import browser
import widgets/toasts
import ./link { result_fragment }
import ./panel_frame { PanelFrame }
import ./panels
import ./play
import ./win { Win }

// A test can't make the browser's clipboard refuse, so it provides this instead.
pub port Copier {
  write(text: Str) within 1m -> copied | refused
}

pub data BrowserCopier {}

pub BrowserCopier is Copier {
  fn write(self, text: Str) -> Copier.write {
    if await Clipboard.write(text) { :copied } else { :refused }
  }
}

action share() {
  skip if running

  win = Win.checked(play.game) else return
  link = "{window.location.href.cut('#').0}#{result_fragment(play.round.venue.fragment(), win)}"
  if await Copier.write(link) is :copied {
    toasts.show("Link copied.", kind: :success)
  } else {
    panels.open(:copy_by_hand(link))
  }
}

pub view ShareButton(...button) {
  <button disabled={Win.checked(play.game) is none} on.click={share()} ...>
    "Share my result"
  </button>
}

pub view CopyByHand(link: Str) {
  <PanelFrame title="Your result">
    <label>
      "This browser wouldn’t copy the link. Select it, and copy it by hand."
      <input readonly autofocus value={link} on.mount={element.select()}/>
    </label>
  </PanelFrame>
}
