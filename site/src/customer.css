.look-0 { --coat: #e0a23c; --skin: #f3c9a5; --hair: #4d4560; }
.look-1 { --coat: #3f8f8a; --skin: #b97d54; --hair: #e7e3e0; }
.look-2 { --coat: #d1574a; --skin: #e3ad7f; --hair: #f0c648; }
.look-3 { --coat: #8c6bc0; --skin: #9a6544; --hair: #3a2a2a; }
.look-4 { --coat: #5c9b5a; --skin: #f7d7be; --hair: #e06a55; }

.bubble, .coat, .skin, .hair { stroke: var(--ink); stroke-width: 2.5; stroke-linejoin: round; }
.limb, .dots, .mouth { fill: none; stroke: var(--ink); stroke-width: 4.5; stroke-linecap: round; stroke-linejoin: round; }
.mouth { stroke-width: 2; }
.coat { fill: var(--coat); }
.skin { fill: var(--skin); }
.hair { fill: var(--hair); }
.shadow { fill: #0002; }

.head { transform-origin: 0 -70px; rotate: 13deg; transition: rotate 0.3s; }
.pleased .head { rotate: 0deg; }
.pleased .person { animation: jump 0.22s ease-out 4 alternate; }

.bubble { fill: #fff; transition: fill 0.3s; }
.pleased .bubble { fill: #dcf5d2; }
text { font-family: var(--font-plain); fill: var(--ink); text-anchor: middle; white-space: pre; }
.wish { font-weight: 800; letter-spacing: 0.04em; }
.missing { fill: #c92a22; text-decoration: underline; }

@keyframes jump { to { translate: 0 -14px; } }
