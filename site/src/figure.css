.working { cursor: pointer; }
.tile { fill: var(--vowel); stroke: var(--ink); stroke-width: 2.5; }
.letter { font: 700 40px var(--font-sign); fill: var(--ink); text-anchor: middle; }

.eye { fill: #fff; stroke: var(--ink); stroke-width: 2; }
.pupils { stroke: var(--ink); stroke-width: 5; stroke-linecap: round; }
.eyes { transform-origin: 0 -24px; animation: blink 5s var(--beat) infinite; }
.misplaced .pupils { animation: look-shifty 2.2s var(--beat) infinite; }

.leg, .arm { fill: none; stroke: var(--ink); stroke-width: 4; stroke-linecap: round; stroke-linejoin: round; }
.stick { stroke: #8a5a33; stroke-width: 4; stroke-linecap: round; }

.placard { transform-origin: 27px 6px; animation: wave 1.1s var(--beat) ease-in-out infinite alternate; }
.placard rect { fill: var(--paper); stroke: var(--ink); stroke-width: 2; }
.placard text { font: 800 13.5px var(--font-plain); fill: var(--ink); text-anchor: middle; }

@keyframes blink { 0%, 96%, 100% { scale: 1 1; } 98% { scale: 1 0.1; } }
@keyframes look-shifty { 0%, 40%, 100% { translate: -1px 0; } 50%, 90% { translate: 3px 0; } }
@keyframes wave { from { rotate: -4deg; } to { rotate: 3deg; translate: 0 -3px; } }
