form { max-width: none; }
.pairs { display: grid; grid-template-columns: repeat(auto-fit, minmax(min(240px, 100%), 1fr)); align-items: end; gap: 10px 16px; }
label:has([role="switch"]) { padding-block: 8px; }

#outcome { overflow-wrap: anywhere; }
.offer { display: grid; gap: 12px; padding-top: 16px; border-top: 2px dashed var(--border); scroll-margin: 24px; }
.offer p { margin: 0; text-align: center; }
ul { display: flex; flex-wrap: wrap; justify-content: center; gap: 8px; margin: 0; padding: 0; list-style: none; }
li { margin: 0; padding: 9px 14px; border-radius: 7px; background: #24484d; color: var(--paper); font: 700 18px var(--font-sign); rotate: -1.5deg; }
li:nth-child(even) { background: #6b2737; rotate: 1.5deg; }

.sharing { display: flex; flex-wrap: wrap; justify-content: end; gap: 8px; }
.sharing input { flex: 1 1 240px; }
