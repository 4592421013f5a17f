import ./dock { Dock }
import ./keys
import ./play
import ./scene { Scene }

view Page() {
  <div class="page" on.keydown={keys.press(event)}>
    <main>
      <div class="stage"><Scene street={play.settled_street} goal={play.game.puzzle.goal}/></div>
      <Dock/>
    </main>
  </div>
}
