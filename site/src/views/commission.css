.commission { width: 50rem }
dialog.commission > :global(header) { margin-bottom: 1rem }
dialog.commission > :global(header h2) { font-size: 1.4rem }
.choices p { margin: 0; font-size: 0.82rem }
.drawing-board { display: flex; flex-wrap: wrap; justify-content: center; gap: 1rem 1.5rem }
.cartoon { display: grid; justify-items: center; align-content: start; gap: 0.2rem; width: 14rem }
.cartoon :global(svg) { width: 100%; height: min(20rem, 36vh) }
.cartoon p { margin: 0 }
.outlook { display: grid; justify-items: center; line-height: 1.3 }
.at-home { font-size: 0.88rem }
.cartoon i { font: 1.1rem var(--font-heading) }

.choices { flex: 1 1 20rem; display: grid; gap: 0.6rem; align-content: start }
.segmented { justify-self: start }
.choice > span { color: var(--gold); font: italic 1rem var(--font-heading) }
.choice > div { display: flex; flex-wrap: wrap; gap: 0.3rem }
.choice button { position: relative; padding-inline: 0.35rem }

/* What's chosen has a gold ring and a tick. The focus has neither, and is white and dashed. */
.choice button[aria-pressed="true"] { box-shadow: inset 0 0 0 2px var(--gold) }
.choice button[aria-pressed="true"]::after {
  content: "✓" / "";
  position: absolute;
  inset: -0.3rem -0.2rem auto auto;
  width: 0.85rem;
  height: 0.85rem;
  border-radius: 50%;
  background: var(--gold);
  color: var(--paper-ink);
  font: 700 0.6rem / 0.85rem var(--font-sans);
}
.choices button:focus-visible { outline: 2px dashed #fff; outline-offset: 1px }

footer {
  display: flex;
  flex-wrap: wrap;
  align-items: center;
  justify-content: end;
  gap: 0.6rem;
  margin-top: 1rem;
}
