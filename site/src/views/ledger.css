/* The columns take 1010px, and the dialog has to leave room for an upright scroll bar beside them. */
.ledger { width: 68.5rem; max-width: calc(100vw - 1rem) }
.account {
  display: flex;
  flex-wrap: wrap;
  justify-content: space-between;
  gap: 0.4rem 1.2rem;
  margin: 0.6rem 0;
}
dt { color: var(--muted-foreground); font-size: 0.8rem; font-weight: 400 }
dd { margin: 0; font: 1.3rem var(--font-heading) }
.sum dd { color: var(--gold); font-weight: 600 }
.lines { max-height: 58vh }
.carpet {
  display: inline-flex;
  align-items: center;
  gap: 0.6rem;
  font: 1rem var(--font-heading);
  vertical-align: middle;
}
.carpet :global(svg) { flex: none; width: 3.2rem; height: 2rem }
p { margin: 0.6rem 0 0; font-size: 0.82rem }
