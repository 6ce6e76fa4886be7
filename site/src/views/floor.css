.floor {
  display: grid;
  grid-auto-flow: column;
  grid-auto-columns: minmax(0, 1fr);
  gap: 0.35rem;
  margin: 0.5rem 0 0;
  padding: 0;
  list-style: none;
}
li { display: grid; grid-template-columns: minmax(0, 1fr); height: 4.8rem; margin: 0 }
button, .vacant { border: 1px solid var(--line); border-radius: 8px }
button {
  display: grid;
  grid-template: minmax(0, 1fr) auto / minmax(0, 1fr);
  gap: 0.15rem;
  min-height: 0;
  padding: 0.3rem 0.15rem 0.1rem;
  background: var(--panel);
  opacity: 1;
}
button > :global(svg) { width: 100%; height: 100% }
button:enabled:hover { border-color: #fff6 }
button[aria-pressed="true"] { border-color: var(--gold); box-shadow: 0 0 0 1px var(--gold) }
.verdict {
  display: flex;
  flex-wrap: wrap;
  align-items: center;
  justify-content: center;
  gap: 0 0.35rem;
  font-size: 0.68rem;
  line-height: 1.3;
}
.worth { font-size: 0.78rem }
.sure {
  flex-basis: 100%;
  font-size: 0.78rem;
  line-height: 1.15;
  text-align: center;
  white-space: nowrap;
}
.sure small { font-size: 0.72rem; color: inherit }
.vacant {
  display: grid;
  place-items: center;
  border-style: dashed;
  border-color: #ffffff2a;
  color: #ffffff55;
  font: 1.3rem var(--font-heading);
}

/* A narrow place has room for just the sign and the figure. */
@media (max-width: 1240px) {
  .sure small { display: none }
}

@media (max-width: 760px) {
  li { height: 5.2rem }
}
