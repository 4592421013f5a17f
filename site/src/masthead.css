header {
  display: grid;
  grid-template-columns: 1fr auto 1fr;
  align-items: center;
  gap: 4px 12px;
  padding: 9px max(20px, 50vw - 600px);
  border-bottom: 3px solid var(--ink);
}

h1 { margin: 0; font: 700 22px var(--font-sign); white-space: nowrap; }
h1 span { display: inline-block; margin: 0 1px; padding: 0 0.13em; border-radius: 0.22em; background: var(--vowel); color: var(--ink); rotate: -6deg; }
h1 span:nth-child(even) { rotate: 6deg; }

/* The street's name is on an enamel plate. */
h2 {
  margin: 0;
  padding: 7px 16px;
  border-radius: 7px;
  background: #24407a;
  color: #fff;
  outline: 1.5px solid #fff;
  outline-offset: -4px;
  font: 700 15px var(--font-plain);
  letter-spacing: 0.04em;
  white-space: nowrap;
}

nav { display: flex; justify-content: end; gap: 2px; }

@media (max-width: 1100px) {
  nav span { display: none; }
  nav button { padding-inline: 10px; }
}

@media (max-width: 760px) {
  header { grid-template-columns: auto 1fr; gap: 2px 4px; padding: 7px 8px 4px; }
  h1 { grid-column: span 2; font-size: 19px; text-align: center; }
  h2 { padding: 7px 10px; font-size: 12px; letter-spacing: 0; white-space: normal; }
}

@media (max-height: 520px) and (orientation: landscape) {
  header { grid-template-columns: 1fr auto auto; padding: 1px 12px; }
  h1 { grid-column: auto; font-size: 15px; text-align: start; }
  h2 { font-size: 12px; }
}
