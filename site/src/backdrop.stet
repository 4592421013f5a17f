// The scenery. It runs past the edges of the drawing, so that it fills a window of any shape.
import ./layout { Layout, lot_width }

pub view Backdrop(layout: Layout) {
  for lot in layout.lots if lot.number == 0 or layout.lots[lot.number - 1].y != lot.y {
    <g transform="translate(0 {lot.y})">
      <g transform="translate({lot.x} 0) scale(-1 1)"><Neighbors is_low={layout.is_narrow}/></g>
      <g transform="translate({layout.width - lot.x} 0)"><Neighbors is_low={layout.is_narrow}/></g>
      <rect class="pavement" x="-3000" y="242" width="7000" height="400"/>
      <path class="flagstones" d="M-3000 277H4000"/>
    </g>
  }
  <g transform="translate(0 {layout.curb()})">
    <rect class="road" x="-3000" width="7000" height="400"/>
    <rect class="curb" x="-3000" y="-2" width="7000" height="10"/>
  </g>
}

pub view Sky(width: F64) {
  <circle class="sun" cx={width - 20.0} cy="52" r="40"/>
  for number in -2..6 {
    <path
      class="cloud"
      d="M{number * 390 + 20} {40 - number.floor_mod(3) * 55}a22 22 0 0 1 18 -34a34 34 0 0 1 62 -14a26 26 0 0 1 42 16a16 16 0 0 1 2 32Z"
    />
  }
}

// Houses and trees, from the end of the shops outward.
view Neighbors(is_low: Bool) {
  for number in 0..6 {
    eaves = if is_low { 40 } else { number % 2 * -45 - 10 }
    <g transform="translate({F64(number) * lot_width * 0.6} 0)">
      <path class="house" class.other={number % 2 == 1} d="M-4 244V{eaves}l92 -48l92 48V244Z"/>
      <path class="windows" d="M48 {eaves + 24}V200M128 {eaves + 24}V200"/>
    </g>
  }
  <path class="trunk" d="M104 244V140m0 50l-22 -26m22 12l20 -22"/>
  <path
    class="leaves"
    d="M62 160a36 36 0 0 1 -12 -66a42 42 0 0 1 54 -50a40 40 0 0 1 56 48a37 37 0 0 1 -16 68Z"
  />
}

// The pickets gather at a brazier beside the sign shop's van, whose own vowels were the first to
// go.
pub view PicketPost(layout: Layout) {
  front = layout.place_in_line(0.0)

  <g transform="translate({front.x - 72.0} {front.y + 42.0})">
    <g class="fire">
      <path
        class="flame"
        d="M-16 -44Q-22 -60 -10 -72Q-8 -64 -4 -62Q-4 -80 6 -88Q6 -72 14 -66Q20 -56 16 -44Z"
      />
      <path class="ember" d="M-7 -44Q-10 -56 1 -66Q10 -54 7 -44Z"/>
    </g>
    <path class="brazier" d="M-29 -46H29L25 0H-25Z"/>
    <text class="front" y="-18">"FR_NT"</text>
    if not layout.is_narrow { <g transform="translate(-300 0)"><Van/></g> }
  </g>
}

view Van() {
  <path
    class="ladder"
    d="M62 -124H214M62 -113H214M80 -124v11m24 0v-11m24 0v11m24 0v-11m24 0v11m24 0v-11M90 -113v8m96 0v-8"
  />
  <path class="van" d="M0 -18V-50Q0 -58 12 -61L38 -98Q42 -105 54 -105H212Q222 -105 222 -95V-18Z"/>
  <path class="windshield" d="M26 -63L46 -93H68V-63Z"/>
  <path class="stripe" d="M2 -38H220"/>
  <text class="livery" x="146" y="-79">"S_GN"</text>
  <text class="livery" x="146" y="-50">"SH_P"</text>
  for x in [46, 176] {
    <circle class="wheel" cx={x} cy="-16" r="12"/>
  }
}
