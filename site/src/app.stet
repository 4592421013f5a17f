import widgets/toasts
import ./address { FollowAddress }
import ./masthead { Masthead }
import ./dock { Dock }
import ./keys
import ./panels
import ./street_map { StreetMap }
import ./workshop { Workshop }
import ./play
import ./scene { Scene }

view Page() {
  <div class="page" on.keydown={keys.press(event)}>
    <FollowAddress/>
    <Masthead/>
    <main>
      <div class="stage">
        <Scene
          street={play.settled_street}
          goal={play.game.puzzle.goal}
          is_secret={play.round.is_secret}
        />
      </div>
      <Dock/>
    </main>
    if panels.current == :streets { <StreetMap/> }
    if panels.current == :workshop { <Workshop/> }
    <toasts.ToastList/>
  </div>
}
