.dock {
  display: grid;
  grid-template: "notice notice notice" auto "score calls tools" 74px / 1fr auto 1fr;
  align-items: center;
  gap: 8px 20px;
  padding: 10px max(20px, 50vw - 600px) 14px;
  border-top: 3px solid var(--ink);
  background: var(--panel);
  outline: none;
}

.notice { grid-area: notice; display: grid; place-content: center; min-height: 1.4em; margin: 0; font-size: 16px; line-height: 1.4; text-align: center; }

.score { grid-area: score; }
.score p { margin: 0; white-space: nowrap; }
.score strong { font: 700 22px var(--font-sign); }
.trail { display: flex; contain: inline-size; gap: 3px; height: 22px; margin: 4px 0 0; padding: 0; list-style: none; }
.trail li { width: 19px; margin: 0; border-radius: 5px; background: var(--vowel); color: var(--ink); font: 700 14px/22px var(--font-sign); text-align: center; }

.calls { grid-area: calls; display: flex; justify-content: center; align-items: center; gap: 10px; }
.call {
  display: grid;
  place-content: center;
  gap: 2px;
  width: 64px;
  height: 68px;
  padding: 0;
  border: 2.5px solid var(--ink);
  border-radius: 14px;
  background: var(--vowel);
  box-shadow: 0 4px 0 color-mix(in oklab, var(--vowel), var(--ink) 70%);
  color: var(--ink);
  font: 700 34px/1 var(--font-sign);
  text-align: center;
  touch-action: manipulation;
  transition: translate 0.1s, box-shadow 0.1s, opacity 0.2s;
}
.call small { color: inherit; font: 700 12px var(--font-plain); }
.call.suggested { animation: volunteer 0.4s ease-in-out infinite alternate; }
.call:hover { filter: brightness(1.07); }
.call:active, .call[aria-disabled="true"] { translate: 0 3px; box-shadow: none; }
.call[aria-disabled="true"] { opacity: 0.4; cursor: not-allowed; }

.tools { grid-area: tools; display: flex; justify-content: end; gap: 2px; }

@media (max-width: 1240px) {
  .tools button { flex-direction: column; gap: 2px; height: auto; padding: 6px 8px; font-size: 12px; }
}

@media (max-width: 1020px) {
  .dock { gap: 4px 8px; padding: 6px 12px; }
  .notice { min-height: 2.6em; font-size: 14px; line-height: 1.3; }
  .score strong { font-size: 16px; }
  .trail { gap: 2px; }
  .trail li { width: 15px; font-size: 12px; }
}

@media (max-width: 840px) {
  .dock { grid-template: "notice notice" auto "calls calls" 68px "score tools" auto / 1fr auto; }
  .calls { gap: 8px; }
  .call { flex: 0 1 64px; width: auto; height: 60px; font-size: 30px; }
}

@media (max-width: 460px) {
  .dock { grid-template: "notice" auto "calls" 68px "score" auto "tools" auto / 1fr; gap: 2px; padding-bottom: 2px; }
  .score { display: flex; align-items: center; gap: 8px; }
  .score p, .score strong { font-size: 14px; }
  .trail { flex: 1; justify-content: end; margin: 0; }
  .tools { justify-content: space-between; }
  .tools button { flex: auto; flex-direction: row; gap: 4px; height: 40px; padding: 0 3px; }
}

@media (max-height: 520px) and (orientation: landscape) {
  .dock { grid-template: "notice notice notice" auto "score calls tools" 50px / 1fr auto 1fr; padding-block: 3px; }
  .notice { min-height: 0; font-size: 13px; }
  .calls { gap: 6px; }
  .call { flex: none; width: 44px; height: 46px; gap: 0; font-size: 23px; }
  .tools button { padding-inline: 3px; }
}

@media (max-height: 520px) and (orientation: landscape) and (max-width: 660px) {
  .dock { grid-template: "notice score" auto "calls tools" 50px / 1fr auto; }
}

.result { grid-area: calls; display: flex; justify-content: center; align-items: center; gap: 18px; font-size: 40px; animation: pop 0.35s; }
.remote button, .result .primary, .result .share { height: 48px; padding-inline: 20px; font-size: 17px; }

@media (max-width: 1100px) {
  .result { gap: 8px; font-size: 26px; }
  .result .primary, .result .share { flex: 0 1 auto; min-width: min-content; padding-inline: 10px; font-size: 14px; line-height: 1.15; white-space: normal; }
}

@keyframes pop { from { scale: 0.7; opacity: 0; } }
@keyframes volunteer { from { rotate: -5deg; } to { rotate: 5deg; scale: 1.08; } }
