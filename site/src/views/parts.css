.hearts { display: inline-flex; gap: 0.1em; vertical-align: -0.12em }
.hearts svg { width: 1.05em; fill: none; stroke: currentColor; stroke-width: 1.5; opacity: 0.35 }
.hearts svg.lit { fill: var(--heart); stroke: var(--heart); opacity: 1 }

.feature {
  display: inline-flex;
  align-items: center;
  gap: 0.25em;
  padding: 0 0.28em;
  border-radius: 4px;
  white-space: nowrap;
}
.feature i { width: 0.7em; height: 0.7em; border-radius: 50%; box-shadow: 0 0 0 1px #8888 }
.feature.loved { background: var(--gold); color: var(--paper-ink) }
.feature.ruled-out { opacity: 0.45; text-decoration: line-through }

.carpet-card {
  position: relative;
  display: flex;
  flex-direction: column;
  gap: 0.25rem;
  padding: 0.6rem;
  border-radius: 8px;
  background: #00000030;
  text-align: center;
}
.carpet-card.masterpiece { box-shadow: inset 0 0 0 1px var(--gold), inset 0 0 30px #e9be6833 }
.carpet-card > .tag { position: absolute; inset: 0.5rem 0.4rem auto auto; z-index: 1 }
.hanging {
  display: block;
  padding: 0;
  cursor: zoom-in;
  width: 100%;
  height: var(--hanging-height, 10.5rem);
}
.hanging :global(svg) { width: 100%; height: 100% }
.carpet-card h3 { margin: 0; font-size: 1rem }
.particulars {
  display: flex;
  flex: 1;
  flex-wrap: wrap;
  align-content: start;
  justify-content: center;
  margin: 0;
  font-size: 0.75rem;
  line-height: 1.4;
  color: var(--muted-foreground);
}
.particulars b { color: var(--gold) }

.carpet-card.sideways {
  display: grid;
  grid-template: auto auto 1fr auto / 5.6rem minmax(0, 1fr);
  gap: 0.2rem 0.6rem;
  text-align: start;
}
.sideways > .hanging { grid-area: 1 / 1 / -1; height: 8.6rem }
.carpet-card.sideways > .tag { position: static; justify-self: start }
.sideways .particulars { justify-content: start; margin-left: -0.2rem }
.guest-forecast { flex-basis: 100%; padding: 0 0.28em; color: var(--loss) }
