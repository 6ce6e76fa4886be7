/* The columns take 63.1rem, and the dialog has to leave room for an upright scroll bar beside them. */
.ledger { width: 68.5rem }
.account {
  display: flex;
  flex-wrap: wrap;
  justify-content: space-between;
  gap: 0.4rem 1.2rem;
  margin: 0.6rem 0;
}
dt { color: var(--muted-foreground); font-size: 0.8rem; font-weight: 400 }
dd { margin: 0; font: 1.3rem var(--font-heading) }
.sum dd { color: var(--gold); font-weight: 600 }
.lines { max-height: 58vh }

/* A column grows with the font, and further if a line needs that, so nothing is cut short. Its width
   is given so that it stays put as the lines scroll. */
.lines :global(table) { table-layout: auto }
.lines :global(th) { width: var(--column); min-width: var(--column) }
.lines :global(th:nth-child(1)) { --column: 14.4rem }
.lines :global(th:nth-child(2)), .lines :global(th:nth-child(4)) { --column: 5.3rem }
.lines :global(th:nth-child(3)) { --column: 6.2rem }
.lines :global(th:nth-child(5)) { --column: 4.4rem }
.lines :global(th:nth-child(6)) { --column: 9.7rem }
.lines :global(th:nth-child(7)) { --column: 17.8rem }

/* On a phone each line is a card, which had better scroll sideways than break a figure in two. */
.lines :global(td) { overflow-wrap: normal }
.carpet {
  display: inline-flex;
  align-items: center;
  gap: 0.6rem;
  font: 1rem var(--font-heading);
  vertical-align: middle;
}
.carpet :global(svg) { flex: none; width: 3.2rem; height: 2rem }
p { margin: 0.6rem 0 0; font-size: 0.82rem }
