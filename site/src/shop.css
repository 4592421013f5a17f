.paint-0 { --wall: #e29578; --board: #24484d; --awning: #2f7f7a; }
.paint-1 { --wall: #f0d39a; --board: #6b2737; --awning: #c8483f; }
.paint-2 { --wall: #a9c5b4; --board: #283259; --awning: #48609f; }
.paint-3 { --wall: #e8b9b5; --board: #2d4a30; --awning: #5b8c4f; }
.paint-4 { --wall: #b4c3dc; --board: #4d2c4f; --awning: #d88a2d; }

.wall, .trim, .board, .glass, .awning, .bars { stroke: var(--ink); stroke-width: 2.5; stroke-linejoin: round; }
.wall { fill: color-mix(in oklab, var(--wall), var(--night) var(--dusk)); }
.trim, .awning.pale { fill: color-mix(in oklab, var(--paper), var(--night) var(--dusk)); }
.board { fill: var(--board); }
.awning { fill: var(--awning); stroke-width: 2; }
.bricks { stroke: var(--ink); stroke-width: 2; stroke-linecap: round; opacity: 0.2; }
.glint { stroke: #fff; stroke-width: 5; stroke-linecap: round; opacity: 0.25; }
.ware { font-size: 40px; text-anchor: middle; }
.consonant { font: 700 45px var(--font-sign); fill: var(--paper); text-anchor: middle; }
.vacancy { fill: #0004; stroke: #fff8; stroke-width: 2; stroke-dasharray: 5 4; }

/* A shop's lights come on when its sign is right. */
.glass { fill: light-dark(#8fa9b8, #3d4a6b); transition: fill 0.5s; }
.open .glass { fill: #ffe49a; }
.pinstripe { fill: none; stroke: #fff3; stroke-width: 1.5; }
.open .pinstripe { stroke: #ffdd75; stroke-width: 5; stroke-linecap: round; stroke-dasharray: 0 13.4; }
