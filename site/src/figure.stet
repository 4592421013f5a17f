// A vowel, drawn as a tile that has eyes, and in the road legs and a placard too.
import ./cast { Actor }
import ./street { Vowel }

pub view Figure(actor: Actor, ...g) {
  pose = actor.pose

  <g
    class="figure vowel-{actor.vowel}"
    class.working={actor.is_on_sign()}
    class.misplaced={pose.tilt != 0.0}
    transform="translate({pose.spot.x} {pose.spot.y}) scale({pose.spot.scale}) rotate({pose.tilt})"
    style.--beat="{actor.id * 730 % 4000}ms"
    role="presentation"
    ...
  >
    if pose.on_foot > 0.0 {
      <g transform="scale({pose.on_foot})">
        <Placard vowel={actor.vowel}/>
        <path class="leg" d="M-8 22v19h-8"/>
        <path class="leg back" d="M10 22v19h-8"/>
      </g>
    }
    <rect class="tile" x="-20" y="-24" width="40" height="50" rx="9"/>
    <text class="letter" y="17">"{actor.vowel}"</text>
    <g class="eyes">
      <circle class="eye" cx="-7" cy="-24" r="6"/>
      <circle class="eye" cx="7" cy="-24" r="6"/>
      <path class="pupils" d="M-8 -24h.1M6 -24h.1"/>
    </g>
  </g>
}

view Placard(vowel: Vowel) {
  <g class="placard">
    <path class="stick" d="M28 12L20 -46"/>
    <path class="arm" d="M18 8l9 -2"/>
    <rect x="-30" y="-70" width="76" height="28" rx="3"/>
    <text x="8" y="-51.5">{slogan(vowel)}</text>
  </g>
}

table slogan(vowel: Char) -> Str {
  'A'  => "A RAISE!"
  'E'  => "E-NOUGH"
  'I'  => "I OBJECT"
  'O'  => "O NO!"
  else => "U-NITE!"
}
