.weekend { display: grid; grid-template-columns: minmax(0, 1fr); gap: 0.6rem }
.weekend > header {
  display: flex;
  flex-wrap: wrap;
  align-items: center;
  justify-content: space-between;
  gap: 0.6rem;
}
.weekend > header h2 { margin: 0; font-size: 1.7rem; outline: none }
p { margin: 0; color: var(--muted-foreground) }

.workshops { display: grid; gap: 0.6rem }

.guest h2 { margin: 0 0 0.2rem; font-size: 1.15rem }
.guest :global(dl) { display: flex; flex-wrap: wrap; gap: 0 1.1rem }
.guest :global(dl > div) {
  grid-template-columns: auto 1fr;
  gap: 0.3rem;
  align-content: start;
  border: 0;
}

.lease { display: flex; flex-wrap: wrap; align-items: center; gap: 0.8rem 2rem }
.lease > div { flex: 1 1 18rem }
.lease small { color: var(--gold) }
.lease p { font-size: 0.88rem }

.stockroom { --hanging-height: 6.5rem }
ul {
  display: grid;
  grid-template-columns: repeat(auto-fill, minmax(9.5rem, 1fr));
  gap: 0.5rem;
  margin: 0.6rem 0 0;
  padding: 0;
  list-style: none;
}
li { display: grid; margin: 0 }
li button { width: 100% }
.earned { color: var(--gold); font-size: 0.8rem }
