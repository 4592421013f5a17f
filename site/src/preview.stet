// Shows who would fill each vacancy, by giving the two of them the same number.
import ./layout { Layout }
import ./street { Street, Vowel }
import ./tags { tags_for }

pub view Preview(street: Street, vowel: Vowel, layout: Layout) {
  next = street.after(vowel)

  <g class="preview">
    for place, tag in tags_for(vowel, street.letters, layout) key tag.at {
      newcomer = next.letters[tag.at]
      point = tag.point
      flip = if tag.is_below { -1.0 } else { 1.0 }
      <g
        class="tag vowel-{newcomer}"
        transform="translate({point.x} {point.y}) scale({point.scale})"
      >
        <path
          transform="scale(1 {flip})"
          d="M0 0l-8 -8h-3q-8 0 -8 -8v-20q0 -8 8 -8h22q8 0 8 8v20q0 8 -8 8h-3Z"
        />
        <Turn number={place + 1} x={-24.0} y={-40.0 * flip}/>
        <text y={10.0 - 26.0 * flip}>"{newcomer}"</text>
      </g>
      if place < street.pickets.size {
        picket = layout.place_in_line(F64(place))
        <g class="ticket"><Turn number={place + 1} x={picket.x - 29.0} y={picket.y - 24.0}/></g>
      }
    }
  </g>
}

view Turn(number: Int, x: F64, y: F64) {
  <circle cx={x} cy={y} r="12"/>
  <text class="turn" x={x} y={y + 6.0}>"{number}"</text>
}
