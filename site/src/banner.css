.banner { display: flex; justify-content: center; align-items: center; gap: 12px; min-height: 52px; padding: 4px 12px; border-bottom: 3px solid var(--ink); }
.watching { background: var(--union-red); color: #fff; }
p { margin: 0; font-size: 15px; font-weight: 700; line-height: 1.3; }
button { flex: none; }

@media (max-height: 520px) and (orientation: landscape) {
  .banner { min-height: 35px; padding-block: 2px; }
  p { font-size: 13px; }
  button { height: 28px; min-height: 0; }
}
