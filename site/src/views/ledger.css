/* This has to hold the columns in ledger.stet, with room for an upright scroll bar beside them. */
.ledger { width: 68.5rem }
.account {
  display: flex;
  flex-wrap: wrap;
  justify-content: space-between;
  gap: 0.4rem 1.2rem;
  margin: 0.6rem 0;
}
dt { color: var(--muted-foreground); font-size: 0.8rem; font-weight: 400 }
dd { margin: 0; font: 1.3rem var(--font-heading) }
.sum dd { color: var(--gold); font-weight: 600 }
.lines { max-height: 58vh }

/* A column grows with the font, and further if a line needs that, so nothing is cut short. Its width
   is given so that it stays put as the lines scroll. */
.lines :global(table) { table-layout: auto }
.lines :global(th) { width: var(--column); min-width: var(--column) }

/* On a phone each line is a card, which had better scroll sideways than break a figure in two. */
.lines :global(td) { overflow-wrap: normal }
.carpet {
  display: inline-flex;
  align-items: center;
  gap: 0.6rem;
  font: 1rem var(--font-heading);
  vertical-align: middle;
}
.carpet :global(svg) { flex: none; width: 3.2rem; height: 2rem }
p { margin: 0.6rem 0 0; font-size: 0.82rem }
