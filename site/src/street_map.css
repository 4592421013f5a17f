.streets { display: grid; grid-template-columns: repeat(auto-fill, minmax(200px, 1fr)); gap: 10px; }

a { display: grid; align-content: start; gap: 4px; padding: 10px 12px; border: 2px solid var(--border); border-radius: 10px; background: var(--card); color: inherit; text-decoration: none; font-size: 18px; }
a:hover, a[aria-current] { border-color: var(--primary); }
strong { font-size: 15px; }
small { overflow: hidden; color: var(--muted-foreground); font: 12px var(--font-sign); text-overflow: ellipsis; white-space: nowrap; }
.standing { display: flex; flex-wrap: wrap; justify-content: space-between; align-items: center; gap: 2px 6px; }
.progress { color: var(--primary-text); font-size: 12px; font-weight: 700; }

section { outline: none; }
h4 { margin: 0 0 8px; font: 700 18px var(--font-sign); }
ul.streets { grid-template-columns: repeat(auto-fill, minmax(min(280px, 100%), 1fr)); margin: 0; padding: 0; list-style: none; }
li { position: relative; display: grid; margin: 0; }
li a { padding-inline-end: 48px; overflow-wrap: anywhere; }
li button { position: absolute; top: 6px; right: 6px; }
