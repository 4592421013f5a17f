// Someone outside a shop, who tells the player what its sign should say.
import browser
import ./layout { Lot }
import ./lettering { ems_wide }
import ./remarks { disclosed, remark, wish }

// This leaves a margin, since letters such as G and Q are a little wider than `ems_wide` reckons.
const bubble_room = 190.0
const widest_line = 204.0
const remark_size = 17

pub view Customer(lot: Lot, sign: Str, goal: Str, look: Int, is_secret: Bool) {
  <g
    class="customer look-{look}"
    class.pleased={sign == goal}
    transform="translate({lot.x} {lot.y})"
  >
    <path
      class="bubble"
      d="M22 230H200L232 220L222 244V286q0 14 -14 14H22q-14 0 -14 -14V244q0 -14 14 -14Z"
    />
    <Remark key={(sign, goal)} sign={sign} goal={goal} customer={lot.number}/>
    <BubbleLine key={disclosed(sign, goal, is_secret)} y={285.0}>
      <text class="wish" font-size={min(26.0, bubble_room / ems_wide(goal))}>
        for at, piece in wish(sign, goal, is_secret) key at {
          <tspan class.missing={piece.is_missing}>{piece.text}</tspan>
        }
      </text>
    </BubbleLine>
    <g transform="translate(259 298)"><Person look={look} is_pleased={sign == goal}/></g>
  </g>
}

// A remark keeps its size, and is shortened to fit. Only the browser knows how wide it really is.
view Remark(sign: Str, goal: Str, customer: Int) {
  var said = ""

  fn fit(element: Element) {
    pen = OffscreenCanvas(1, 1).get_context("2d") else panic("a new canvas has a 2D context")
    pen.font = "{remark_size}px {window.get_computed_style(element).font_family}"
    @said = remark(sign, goal, customer, line => pen.measure_text(line).width <= widest_line)
  }

  <text class="remark" x="115" y="254" font-size={remark_size} on.mount={fit(element)}>
    {@said}
  </text>
}

// Shrinks a line that the font has drawn much wider than was reckoned.
view BubbleLine(y: F64, children: view()) {
  var scale = 1.0

  <g
    transform="translate(115 {y}) scale({@scale})"
    on.mount={@scale = widest_line / max(widest_line, element.get_b_box().width)}
  >
    children()
  </g>
}

view Person(look: Int, is_pleased: Bool) {
  <ellipse class="shadow" rx="24" ry="5"/>
  <g class="person">
    <path class="limb" d="M-7 -30V-2h-7M9 -30V-2h-7"/>
    if is_pleased {
      <path class="limb" d="M-14 -62l-12 -10l-3 -20M14 -62l12 -10l3 -20"/>
    } else {
      <path class="limb" d="M-14 -62l-13 14l10 8M14 -62l17 -16l-12 -18"/>
    }
    <path class="coat" d="M-21 -24L-16 -60Q-14 -70 0 -70T16 -60L21 -24Z"/>
    <path class="dots" d="M-3 -54h.1M-3 -41h.1"/>
    <g class="head">
      <circle class="skin" cy="-86" r="19"/>
      <path class="hair" d={hairdo(look)}/>
      <path class="dots" d="M-10 -87h.1M3 -87h.1"/>
      <path
        class="mouth"
        d={if is_pleased { "M-10 -79q6 8 13 0" } else { "M-9 -76q3 -4 6 -1t6 -1" }}
      />
    </g>
  </g>
}

// A bowler, a bun, a cap, curls and a bobble hat.
table hairdo(look: Int) -> Literal {
  0    => "M-25 -95v-4h8q0 -19 17 -19t17 19h8v4Z"
  1    => "M-19 -90q0 -17 20 -17a10 10 0 1 1 15 8q7 10 1 22q-8 -8 -8 -19q-12 1 -28 6Z"
  2    => "M-31 -94l13 -5q3 -11 18 -11q19 0 20 16Z"
  3    => "M-18 -93a8 8 0 0 1 3 -14a10 10 0 0 1 17 -3a10 10 0 0 1 17 7a9 9 0 0 1 4 16a7 7 0 0 1 -11 5l-3 -13Z"
  else => "M-20 -94q0 -16 16 -19a6 6 0 1 1 8 0q16 3 16 19Z"
}
