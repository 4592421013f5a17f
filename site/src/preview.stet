// Shows who would fill each vacancy, by giving the two of them the same number.
import ./layout { Layout }
import ./street { Street, Vowel }

pub view Preview(street: Street, vowel: Vowel, layout: Layout) {
  next = street.after(vowel)
  vacancies = layout.glyphs().filter(glyph => street.letters[glyph.at] == vowel)

  <g class="preview">
    for place, glyph in vacancies {
      newcomer = next.letters[glyph.at]
      spot = glyph.spot
      <g
        class="tag vowel-{newcomer}"
        transform="translate({spot.x} {spot.y - 20.0 * spot.scale}) scale({spot.scale.clamp(0.7, 1.0)})"
      >
        <path d="M0 0l-8 -8h-8q-8 0 -8 -8v-20q0 -8 8 -8h32q8 0 8 8v20q0 8 -8 8h-8Z"/>
        <text y="-16"><tspan class="turn">"{place + 1}"</tspan>"{newcomer}"</text>
      </g>
      if place < street.pickets.size {
        picket = layout.place_in_line(F64(place))
        <g class="ticket" transform="translate({picket.x - 23.0} {picket.y + 20.0})">
          <circle r="13"/>
          <text class="turn" y="6">"{place + 1}"</text>
        </g>
      }
    }
  </g>
}
