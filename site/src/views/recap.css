.recap {
  display: grid;
  grid-template-columns: repeat(auto-fit, minmax(15rem, 1fr));
  gap: 0.8rem 1.5rem;
  align-content: start;
}
.recap h2 { margin-bottom: 0.3rem; font-size: 1.5rem }
h2 b { color: var(--gold) }
p { margin: 0 0 0.2rem; font-size: 0.88rem; line-height: 1.35 }
.credit, .tip { color: var(--gold) }
.secrets { display: grid; gap: 0.3rem; align-content: start; padding-top: 0.4rem }
.loves { display: flex; flex-wrap: wrap; gap: 0.3rem; margin-bottom: 0.8rem; line-height: 1.6 }
button { width: 100% }
