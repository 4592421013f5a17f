import widgets/shortcuts
import ./friends { max_listed }
import ./keys
import ./panel_frame { PanelFrame }
import ./win { max_shared_walkouts }

pub view Help() {
  <PanelFrame title="How to play">
    <p>
      "The vowels have been hung in the wrong places. Customers tell you what each sign should say, and a vowel that’s wrong hangs crooked."
    </p>
    <ol>
      <li>
        <strong>"Call out a vowel."</strong>
        " Every copy leaves every sign, right or wrong, and joins the back of the picket line."
      </li>
      <li>
        <strong>"The front of the line fills the vacancies,"</strong>
        " in reading order, one sign after another. If the pickets run out, the strikers come straight back."
      </li>
      <li>
        <strong>"Restore every sign."</strong>
        " Par is the fewest walkouts that can do it. Make par without a hint for three stars, or come within two of it for two."
      </li>
    </ol>
    <p>
      "Point at a vowel to see who would take its places. A street can be wrecked for good, but Undo is free. Y isn’t in the union."
    </p>
    <p>
      <strong>"Your games are kept"</strong>
      " in this browser, and so is the form. Each street has one game, whichever tab you play it in. A hint costs its star in every tab, and after a reload."
    </p>
    <p>
      <strong>"Start over"</strong>
      " clears the game and the hint, but never your best stars. In that tab, Undo brings the game back, with the cost of any hint taken before or since. The chance ends with the next walkout on that street, a reload, or leaving the street."
    </p>
    <p>
      <strong>"Streets"</strong>
      " shows which games are in progress. “From friends” has the last {max_listed} streets that you’ve opened from a link, whose stars don’t count toward the town’s. One that you remove, or that’s pushed off the list, loses its game and its stars."
    </p>
    <p>
      <strong>"Share my result"</strong>
      " copies a link to a win of up to {max_shared_walkouts} walkouts. Whoever opens it can press Watch, and then Next for each walkout, while their own game waits. Watching earns no stars. Until you have some on that street it counts as a hint, and it gives secret wording away. Once you have stars there, it’s free."
    </p>
    <p>
      <strong>"Pass it on"</strong>
      " copies a link to your street as it stands, for a friend to finish. They start from your signs and pickets, with a new par and none of your walkouts, and a secret stays secret. It isn’t a move or a hint. It works once you’ve called a walkout, but not after a win or while you’re watching, or if the street is wrecked or too tangled to check, and the page says which. A street that seven walkouts can restore is never too tangled."
    </p>
    <details>
      <summary>"Keys"</summary>
      <shortcuts.Sheet commands={keys.commands}/>
    </details>
  </PanelFrame>
}
