// Shows who would fill each vacancy, by giving the two of them the same number.
import ./layout { Layout }
import ./street { Street, Vowel }

pub view Preview(street: Street, vowel: Vowel, layout: Layout) {
  next = street.after(vowel)
  vacancies = layout.glyphs().filter(glyph => street.letters[glyph.at] == vowel)

  <g class="preview">
    for place, glyph in vacancies {
      newcomer = next.letters[glyph.at]
      spot = glyph.spot
      <g
        class="tag vowel-{newcomer}"
        transform="translate({spot.x} {spot.y - 20.0 * spot.scale}) scale({spot.scale.clamp(0.7, 1.0)})"
      >
        <path d="M0 0l-8 -8h-3q-8 0 -8 -8v-20q0 -8 8 -8h22q8 0 8 8v20q0 8 -8 8h-3Z"/>
        <Turn number={place + 1} x={-24.0} y={-40.0}/>
        <text y="-16">"{newcomer}"</text>
      </g>
      if place < street.pickets.size {
        picket = layout.place_in_line(F64(place))
        <g class="ticket"><Turn number={place + 1} x={picket.x - 29.0} y={picket.y - 24.0}/></g>
      }
    }
  </g>
}

view Turn(number: Int, x: F64, y: F64) {
  <circle cx={x} cy={y} r="12"/>
  <text class="turn" x={x} y={y + 6.0}>"{number}"</text>
}
