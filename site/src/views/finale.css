.finale { display: grid; grid-template-columns: minmax(0, 1fr); gap: 1rem }
header {
  display: grid;
  justify-items: center;
  gap: 0.5rem;
  padding: 1.2rem 0 0.5rem;
  text-align: center;
}
header h2 {
  margin: 0;
  font-size: clamp(2rem, 6vw, 3.4rem);
  line-height: 1.1;
  color: var(--gold);
  outline: none;
}
header button { margin-top: 0.5rem }
p { margin: 0 }
.result { font: 1.2rem var(--font-heading) }
.result b { color: var(--gold) }

.honors {
  --hanging-height: 17rem;
  display: flex;
  flex-wrap: wrap;
  justify-content: center;
  gap: 1rem;
}
.honors section {
  display: grid;
  flex: 0 1 23rem;
  grid-template-rows: auto 1fr;
  gap: 0.5rem;
  text-align: center;
}
.honors p, .price { font-size: 0.85rem; color: var(--gold) }
small { min-height: 2.5em; font-size: 0.75rem; line-height: 1.25 }
.homes > div {
  display: grid;
  grid-template-columns: repeat(auto-fill, minmax(10rem, 1fr));
  gap: 0.5rem;
  margin-top: 0.6rem;
}
