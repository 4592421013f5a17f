.sun { fill: light-dark(#fff2b8, #f4eed6); }
.cloud { fill: light-dark(#fffc, #ffffff12); }
.house { fill: light-dark(#c3d2d8, #2b3156); }
.house.other { fill: light-dark(#d2dbda, #262b4d); }
.windows { stroke: light-dark(#e9f1ee, #454a72); stroke-width: 32; stroke-dasharray: 44 34; }
.trunk { fill: none; stroke: light-dark(#6b4a35, #3a2e35); stroke-width: 11; stroke-linecap: round; }
.leaves { fill: light-dark(#86b574, #37574d); }

.pavement { fill: light-dark(#e6dac3, #66617a); }
.flagstones { stroke: #0001; stroke-width: 68; stroke-dasharray: 2 73; }
.curb { fill: light-dark(#cdc2ad, #55516a); }
.road { fill: light-dark(#a9a9b3, #5b5c78); }

.leaves, .pavement, .curb, .van, .windshield, .brazier { stroke: var(--ink); stroke-width: 2.5; stroke-linejoin: round; }

.brazier { fill: #4a4252; }
.front { font: 800 14px var(--font-plain); fill: var(--paper); text-anchor: middle; }
.flame { fill: #f2742f; }
.ember { fill: #ffd95e; }
.fire { transform-origin: 0 -44px; animation: flicker 0.5s ease-in-out infinite alternate; }

.van { fill: var(--paper); }
.windshield { fill: #8fa9b8; }
.stripe { stroke: var(--union-red); stroke-width: 7; }
.livery { font: 700 23px var(--font-sign); letter-spacing: 3px; fill: var(--union-red); text-anchor: middle; }
.wheel { fill: #d9d4cc; stroke: var(--ink); stroke-width: 10; }
.ladder { stroke: #8a5a33; stroke-width: 3.5; stroke-linecap: round; }

@keyframes flicker { to { transform: scale(0.92, 1.12) skewX(5deg); } }
