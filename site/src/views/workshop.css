.workshop {
  display: grid;
  grid-template-columns: 17.5rem minmax(0, 1fr);
  gap: 0.6rem 1rem;
  padding: 0.6rem 0.6rem 0.6rem 0.8rem;
}
.about { display: flex; flex-direction: column; align-items: start; gap: 0.25rem }
header {
  display: flex;
  align-items: center;
  justify-content: space-between;
  gap: 0.4rem;
  width: 100%;
}
header :global(svg) { flex: none }
.terms { margin: 0; font-size: 0.82rem; line-height: 1.35; color: var(--muted-foreground) }
.order { margin-top: auto }

ul {
  display: grid;
  grid-template-columns: repeat(auto-fill, minmax(14.5rem, 1fr));
  gap: 0.5rem;
  margin: 0;
  padding: 0;
  list-style: none;
}
li { display: grid; margin: 0 }
.vacant {
  align-content: space-between;
  gap: 0.5rem;
  padding: 0.6rem;
  border: 1px dashed #ffffff2a;
  border-radius: 8px;
}
.bought { padding: 0.3rem 0; font-size: 0.85rem }
.buy, .fund { width: 100% }

@media (max-width: 760px) {
  .workshop { grid-template-columns: minmax(0, 1fr) }
}
