import widgets/shortcuts
import ./keys
import ./panel_frame { PanelFrame }

pub view Help() {
  <PanelFrame title="How to play">
    <p>
      "The vowels have been hung in the wrong places. Customers tell you what each sign should say, and a vowel that’s wrong hangs crooked."
    </p>
    <ol>
      <li>
        <strong>"Call out a vowel."</strong>
        " Every copy leaves every sign, right or wrong, and joins the back of the picket line."
      </li>
      <li>
        <strong>"The front of the line fills the vacancies,"</strong>
        " in reading order, one sign after another. If the pickets run out, the strikers come straight back."
      </li>
      <li>
        <strong>"Restore every sign."</strong>
        " Par is the fewest walkouts that can do it. Make par without a hint for three stars, or come within two of it for two."
      </li>
    </ol>
    <p>
      "Point at a vowel to see who would take its places. A street can be wrecked for good, but Undo is free. Y isn’t in the union."
    </p>
    <details>
      <summary>"Keys"</summary>
      <shortcuts.Sheet commands={keys.commands}/>
    </details>
  </PanelFrame>
}
