.bunting { animation: drop 0.7s cubic-bezier(0.3, 1.5, 0.6, 1); }
.string, .flag { fill: var(--vowel, none); stroke: var(--ink); stroke-width: 2; stroke-linejoin: round; }
.flag { transform-box: fill-box; transform-origin: top; animation: flutter 0.7s ease-in-out infinite alternate; }
.flag:nth-child(even) { animation-delay: -0.4s; }

@keyframes drop { from { translate: 0 -160px; opacity: 0; } }
@keyframes flutter { from { transform: skewX(-10deg); } to { transform: skewX(10deg); } }
