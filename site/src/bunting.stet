// Flags that drop in over a street once it's restored.
import ./layout { Layout }
import ./street { vowels }

pub view Bunting(layout: Layout) {
  <g class="bunting">
    for lot in layout.lots {
      <g transform="translate({lot.x} {lot.y - (if layout.is_narrow { 34.0 } else { 84.0 })})">
        <path class="string" d="M0 0Q150 44 300 0"/>
        for flag in 0..10 {
          along = (F64(flag) + 0.5) / 10.0
          <path
            class="flag vowel-{vowels[flag % 5]}"
            d="M{along * 300.0 - 12.0} {88.0 * along * (1.0 - along)}h24l-12 26Z"
          />
        }
      </g>
    }
  </g>
}
