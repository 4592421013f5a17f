.panel { width: min(46rem, 100vw - 20px); max-width: none; border: 3px solid var(--ink); background: var(--panel); }
.heading { display: flex; justify-content: space-between; align-items: center; gap: 8px; }
h3 { margin: 0; font: 700 22px var(--font-sign); }
