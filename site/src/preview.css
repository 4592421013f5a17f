.preview { pointer-events: none; animation: appear 0.15s; }
path { fill: var(--vowel); stroke: #fff; stroke-width: 3; filter: drop-shadow(0 1px 3px #000a); }
circle { fill: #fff; stroke: var(--ink); stroke-width: 2.5; }
text { font: 700 27px var(--font-sign); fill: var(--ink); text-anchor: middle; }
.turn { font: 700 17px var(--font-plain); }

@keyframes appear { from { opacity: 0; } }
