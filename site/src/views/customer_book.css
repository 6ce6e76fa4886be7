p { margin: 0; font-size: 0.88rem; line-height: 1.3; color: var(--muted-foreground) }
ul { margin: 0; padding: 0; list-style: none }
li { margin: 0 }

/* This keeps its height when a letter is written, so that the pages stay under the finger. */
.letter { display: flex; align-items: center; gap: 0.8rem; min-height: 2.2rem; margin-bottom: 0.2rem }
.letter b { color: var(--gold) }
.letter button { flex: none; font-size: 0.88rem }

/* A full book scrolls by itself, so that the workshops stay within reach. A page that is cut
   short shows that there are more. */
.regulars {
  position: relative;
  display: grid;
  grid-template-columns: repeat(auto-fill, minmax(min(18rem, 100%), 1fr));
  gap: 0.5rem;
  max-height: clamp(17rem, 62svh, 29rem);
  overflow-y: auto;
  scrollbar-width: thin;
}
.regular { padding: 0.5rem 0.6rem }
.regular.written-to { border-color: #b9862c; background: #fff6dc; box-shadow: inset 0 0 0 3px var(--gold) }

.who { display: flex; align-items: center; gap: 0.6rem; margin-bottom: 0.35rem }
.cameo {
  flex: none;
  width: 3.3rem;
  height: 3.3rem;
  border: 2px solid #b9862c;
  border-radius: 50%;
  background: #e6cfa0;
}
h3 { flex: 1; margin: 0; font-size: 1.25rem; line-height: 1.1; color: inherit }
h3 small { display: block; font-size: 0.9rem; font-style: italic; color: #6b564b }
.who button {
  flex: none;
  width: 5.4rem;
  min-height: 2.5rem;
  padding-inline: 0;
  border: 1px solid var(--paper-accent);
  background: none;
  color: var(--paper-accent);
  outline-color: var(--paper-ink);
}
.who button:hover { background: #8f3a2c1a }
.who button[aria-pressed="true"] { background: var(--paper-accent); color: var(--paper) }

.regular :global(dl > div) { padding: 0.15rem 0 }
.regular :global(.purse) { grid-template-columns: auto 1fr; align-items: center; gap: 0.6rem }

.purchases { border-top: 1px solid #33231d22; font-size: 0.8rem; line-height: 1.25 }
.purchases li { display: flex; align-items: center; gap: 0.5rem; padding-top: 0.3rem }
.purchases span { text-wrap: balance }
.purchases i { font: italic 0.95rem var(--font-heading) }
.purchases :global(svg) { flex: none; width: 2.85rem; height: 1.8rem }

@media (max-width: 760px) {
  .letter { justify-content: space-between; min-height: 3.5rem }

  /* Two short rows of notes share a line. */
  .regular :global(dl) { display: flex; flex-wrap: wrap; gap: 0 }
  .regular :global(dl > div) { flex: auto; min-width: 50%; padding-right: 0.5rem }
  .regular :global(dl > div:last-child) { width: 100%; padding-right: 0 }
}
