.page, main { display: flex; flex-direction: column; }
.page { min-height: 100dvh; outline: none; }
main { flex: 1; }
.stage { position: relative; flex: 1; min-height: min(400px, 33dvh); }
.watching .stage::after { content: ""; position: absolute; inset: 0; border: solid var(--union-red); border-width: 0 6px 6px; }
