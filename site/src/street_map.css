.streets { display: grid; grid-template-columns: repeat(auto-fill, minmax(200px, 1fr)); gap: 10px; }

a { display: grid; gap: 4px; padding: 10px 12px; border: 2px solid var(--border); border-radius: 10px; background: var(--card); color: inherit; text-decoration: none; font-size: 18px; }
a:hover, a[aria-current] { border-color: var(--primary); }
strong { font-size: 15px; }
small { overflow: hidden; color: var(--muted-foreground); font: 12px var(--font-sign); text-overflow: ellipsis; white-space: nowrap; }
.standing { display: flex; flex-wrap: wrap; justify-content: space-between; align-items: center; gap: 2px 6px; }
.progress { color: var(--primary-text); font-size: 12px; font-weight: 700; }
