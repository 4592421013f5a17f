import ./scene { Scene }
import ./town

view Page() {
  puzzle = town.streets[0].puzzle()

  <main><Scene street={puzzle.start} goal={puzzle.goal}/></main>
}
