.rack { display: flex; flex-direction: column; padding: 0; min-height: 0 }
.rack > header, .rack > p { padding: 0.6rem 0.8rem; margin: 0 }
ul {
  list-style: none;
  margin: 0;
  padding: 0 0.35rem 0.35rem;
  overflow: auto;
  scrollbar-width: thin;
}
li { margin: 0; border-top: 1px solid var(--line); outline-offset: -2px }

.rolled {
  display: grid;
  grid-template-columns: 3rem 1fr auto;
  align-content: center;
  gap: 0.15rem 0.55rem;
  width: 100%;
  padding: 0.35rem 0.4rem;
  border-radius: 8px;
  text-align: start;
  white-space: normal;
  outline-offset: -2px;
}
.rolled:enabled:hover { background: #ffffff12 }
.rolled:enabled:hover .thumb { scale: 1.1; rotate: -3deg }
.rolled:disabled { opacity: 0.5 }
.thumb {
  grid-row: span 3;
  align-self: center;
  width: 3rem;
  height: 3.9rem;
  transition: scale 0.15s, rotate 0.15s;
}
.name { font: 1rem / 1.25 var(--font-heading) }
.tag { justify-self: end; align-self: start }
.features {
  grid-column: 2 / -1;
  display: flex;
  flex-wrap: wrap;
  gap: 1px;
  margin-left: -0.2rem;
  font-size: 0.75rem;
  line-height: 1.45;
}
.outlook {
  grid-column: 2 / -1;
  display: flex;
  flex-wrap: wrap;
  justify-content: space-between;
  font-size: 0.75rem;
  color: var(--muted-foreground);
}
.heart { color: var(--heart) }
.earned { color: var(--gold) }

@media (max-width: 760px) {
  ul { display: flex; gap: 0.35rem }
  li { flex: 0 0 9.2rem; border: 0; border-radius: 8px; background: #00000030 }
  li.on-floor { order: 1 }
  .rolled { grid-template-columns: 1fr auto; align-content: start; height: 100%; gap: 0.2rem }
  .thumb { grid-area: 1 / 1; width: auto; max-width: 4rem; height: 5rem }
  .tag { grid-area: 1 / 2 }
  .name, .features, .outlook { grid-column: 1 / -1 }
  .name { font-size: 0.9rem }
}
