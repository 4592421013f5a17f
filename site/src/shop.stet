// A shop, with the consonants on its sign. The vowels are drawn later, since they move about.
import browser
import ./layout { Lot }
import ./lettering { Glyph, line_height }
import ./street { is_vowel }
import ./wares { wares_for }

// The size that signs are laid out for, which shop.css has to give the consonants.
const font_size = 45
const baseline = 17.0

// A glyph that has to be made any thinner than this is made shorter too.
const thinnest = 0.6

pub view Shop(lot: Lot, wording: Str, paint: Int, is_open: Bool, has_upstairs: Bool) {
  <g class="shop paint-{paint}" class.open={is_open}>
    <g transform="translate({lot.x} {lot.y})">
      if has_upstairs { <Upstairs paint={paint}/> }
      <rect class="wall" x="3" y="-12" width="294" height="254"/>
      <rect class="trim" x="0" y="-16" width="300" height="12" rx="2"/>
      <rect class="board" x="10" y="4" width="280" height="110" rx="8"/>
      <rect class="pinstripe" x="16" y="10" width="268" height="98" rx="5"/>
      <Front wares={wares_for(wording, lot.number)}/>
      <Awning/>
    </g>
    for glyph in lot.glyphs {
      <g transform="translate({glyph.spot.x} {glyph.spot.y}) scale({glyph.spot.scale})">
        if glyph.text.chars.any(is_vowel) {
          <rect class="vacancy" x="-16" y="-20" width="32" height="42" rx="8"/>
        } else {
          <Consonant key={glyph.text} glyph={glyph}/>
        }
      </g>
    }
  </g>
}

view Consonant(glyph: Glyph) {
  var squeeze = (1.0, 1.0)

  <text
    class="consonant"
    y={baseline}
    transform="scale({@squeeze.0} {@squeeze.1})"
    on.mount={@squeeze = squeeze_to_fit(glyph, element)}
  >
    {glyph.text}
  </text>
}

// How much of its width and height a glyph can keep. Only the browser knows how large it really is,
// since fonts differ, and one that can't join an emoji's parts draws them side by side.
fn squeeze_to_fit(glyph: Glyph, element: Element) -> (F64, F64) {
  style = window.get_computed_style(element)
  pen = OffscreenCanvas(1, 1).get_context("2d") else panic("a new canvas has a 2D context")
  pen.font = "{style.font_weight} {font_size}px {style.font_family}"
  pen.text_align = :center
  ink = pen.measure_text(glyph.text)

  // These are measured from the glyph's spot, and leave a hair between it and its neighbors.
  sideways = max(ink.actual_bounding_box_left, ink.actual_bounding_box_right) + 1.0
  upright =
    max(ink.actual_bounding_box_ascent - baseline, ink.actual_bounding_box_descent + baseline) + 1.0

  across = glyph.room() / max(glyph.room(), max(ink.width, 2.0 * sideways))
  (across, min(line_height / max(line_height, 2.0 * upright), across / thinnest))
}

view Upstairs(paint: Int) {
  <rect class="board" x="228" y="-150" width="26" height="44"/>
  match paint % 3 {
    0 => <path class="wall" d="M3 -10V-112H70L150 -152L230 -112H297V-10Z"/>
    1 => <path class="wall" d="M3 -10V-118H84V-130H104Q150 -172 196 -130H216V-118H297V-10Z"/>
    else => <path class="wall" d="M3 -10V-112H60V-126H105V-144H195V-126H240V-112H297V-10Z"/>
  }
  <circle class="glass" cx="150" cy="-124" r="9"/>
  <path
    class="bricks"
    d="M14 -96h16m-8 8h16M104 -40h16m-10 8h14M184 -84h14m-18 8h14M270 -34h16m-10 8h12"
  />
  for x in [48, 129, 210] {
    <g transform="translate({x} -94)">
      <rect class="glass" width="42" height="60" rx="3"/>
      <path class="bars" d="M21 0V60M0 28H42"/>
      <rect class="trim" x="-5" y="58" width="52" height="7" rx="2"/>
    </g>
  }
}

view Front(wares: [Text]) {
  <rect class="glass" x="20" y="128" width="180" height="86" rx="3"/>
  <path class="glint" d="M34 196L74 146M50 198L84 156"/>
  for place, ware in wares key place {
    <text class="ware" x={56 + place * 54} y="201">{ware}</text>
  }
  <rect class="trim" x="14" y="210" width="192" height="9" rx="2"/>
  <rect class="board" x="218" y="128" width="62" height="114" rx="2"/>
  <rect class="glass" x="228" y="146" width="42" height="48" rx="2"/>
}

view Awning() {
  for stripe in 0..10 {
    <path
      class="awning"
      class.pale={stripe % 2 == 1}
      d="M{5 + stripe * 29} 118h29v16a14.5 12 0 0 1 -29 0Z"
    />
  }
}
