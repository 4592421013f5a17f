@import "stet/look";

@palette { color: #b8352f; gray: warm }

:root {
  --font-sign: Rockwell, "Roboto Slab", Georgia, "DejaVu Serif", serif;
  --font-plain: "Helvetica Neue", Arial, "Liberation Sans", sans-serif;
  --font-sans: var(--font-plain);
  --font-heading: var(--font-sign);
  --radius: 10px;

  --ink: #2b2433;
  --paper: #fff8e7;
  --union-red: #b8352f;
  --panel: var(--paper);

  /* In dark mode it's night, and this much of the night's color is mixed into the buildings. */
  --night: #232447;
  --dusk: 0%;
}

@media (prefers-color-scheme: dark) {
  :root { --dusk: 42%; --panel: #1d1a29; }
}

/* Toasts keep clear of the controls, since one may tell the player to undo. */
.toasts.raised { --toasts-inset: auto 16px 150px auto; }

@media (max-width: 840px) and (min-height: 521px) {
  .toasts.raised { --toasts-inset: auto 16px 230px auto; }
}

body { background: var(--panel); }

/* Signs are painted left to right, a character at a time, so that's how they're quoted, by
   quote.stet and in all that a customer says. */
.as-painted, .customer text { direction: ltr; unicode-bidi: bidi-override; }

.vowel-A { --vowel: #ff8f7a; }
.vowel-E { --vowel: #8edb8a; }
.vowel-I { --vowel: #7ccbf7; }
.vowel-O { --vowel: #ffd04d; }
.vowel-U { --vowel: #d5a9fa; }

@media (prefers-reduced-motion: reduce) {
  *, ::before, ::after { animation: none !important; transition: none !important; }
}
