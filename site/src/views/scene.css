.scene { position: relative; container-type: inline-size }
.scene > svg { display: block; width: 100%; border-radius: var(--radius) }
.hint { fill: #f1e4c6; opacity: 0.8; font: italic 20px var(--font-heading); text-anchor: middle }
.look { position: absolute; top: calc(100cqw * 420 / 720 - 2.4rem); right: 0.4rem }

.speech { position: absolute; inset: 4% 4% auto 27% }
.bubble {
  position: relative;
  width: fit-content;
  padding: 0.45em 0.9em 0.55em;
  border-radius: 14px 14px 14px 0;
  background: var(--paper);
  color: var(--paper-ink);
  font: clamp(0.95rem, 2.5cqw, 1.2rem) / 1.3 var(--font-heading);
  box-shadow: 0 4px 16px #0006;
  transform-origin: 0 100%;
}
.bubble::after {
  content: "";
  position: absolute;
  inset: calc(100% - 1px) auto auto 0;
  border: solid transparent;
  border-width: 14px 18px 0 0;
  border-top-color: var(--paper);
}
.bubble p { margin: 0 }
.speaker { display: flex; align-items: center; gap: 0.8em }
.speaker b { color: var(--paper-accent); font: 600 0.72em / 1.9 var(--font-sans) }

.beneath { filter: brightness(0.5) }
.roll { opacity: 0 }
.scene :global(.tea) { opacity: 0; transition: opacity 0.8s }
.scene :global(.full .tea) { opacity: 1 }
.scene :global(.head) { transition: rotate 0.4s }
.scene :global([data-mood="curious"] .head) { rotate: 7deg }
.scene :global([data-mood="delighted"] .head) { rotate: -6deg }

@media (prefers-reduced-motion: no-preference) {
  .on-top .cloth { animation: unroll 0.7s ease-out }
  .on-top .roll { animation: roll 0.7s ease-out }
  .arriving { animation: arrive 0.5s ease-out }
  .coin { animation: drop 0.4s ease-in backwards }
  .bubble { animation: speak 0.25s ease-out }
}
@keyframes unroll { from { clip-path: inset(0 100% 0 0) } to { clip-path: inset(0) } }
@keyframes roll {
  from { opacity: 1; transform: translateX(calc(-1 * var(--reach))) scaleX(1.5) }
  to { opacity: 1; transform: translateX(var(--reach)) scaleX(0.3) }
}
@keyframes arrive { from { opacity: 0; transform: translateX(-40px) } }
@keyframes drop { from { opacity: 0; transform: translateY(-90px) scale(1.8) } }
@keyframes speak { from { opacity: 0; scale: 0.9 } }

@container (max-width: 480px) {
  .speech { position: relative; inset: auto; margin: -0.4rem 0 0; min-height: 4.9rem }
  .bubble { width: auto; min-height: inherit; border-radius: var(--radius) }
  .bubble::after { display: none }
  .hint { font-size: 25px }
}
