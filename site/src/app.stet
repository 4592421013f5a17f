import router
import site
import widgets/dialog
import widgets/toasts
import ./address { FollowAddress }
import ./banner { Banner }
import ./copying { BrowserCopier, Copier }
import ./current
import ./masthead { Masthead }
import ./dock { Dock }
import ./help { Help }
import ./kept
import ./keys
import ./panels
import ./saving
import ./street_map { StreetMap }
import ./watching
import ./workshop { Workshop }
import ./progress
import ./scene { Scene }
import ./sharing { CopyByHand }

with Copier = BrowserCopier {}

// The built site works in any folder of any static host.
const config = site.Config { base: "./" }

claim never uses kept.keep_move except [saving.keep_move]
claim never uses progress.record except [saving.keep_move]

// Nothing is saved over a street's game without first looking at what other tabs have made of it.
claim before kept.keep_move(_, _) { kept.changed_from called }
claim before kept.keep_hint(_, _) { kept.changed_from called }

view Page() {
  <div class="page" on.keydown={keys.press(event)}>
    <FollowAddress/>
    <Masthead/>
    <main class.watching={watching.is_on}>
      if watching.friends_win is some(win) { <Banner key={router.fragment()} win={win}/> }
      <div class="stage">
        <Scene
          street={current.settled_street}
          goal={current.game.puzzle.goal}
          is_secret={current.round.is_secret}
        />
      </div>
      <Dock/>
    </main>
    match panels.current {
      some(:streets) => <StreetMap/>
      some(:workshop) => <Workshop/>
      some(:help) => <Help/>
      some(:copy_by_hand(title, link)) => <CopyByHand title={title} link={link}/>
      none => {}
    }
    <dialog.ConfirmDialog/>
    <toasts.ToastList class.raised={panels.current is none}/>
  </div>
}
