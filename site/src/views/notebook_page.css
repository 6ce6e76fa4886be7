.notebook {
  height: 100%;
  padding: 0.7rem 0.8rem;
  border-left: 6px solid var(--paper-accent);
  border-radius: 4px var(--radius) var(--radius) 4px;
  background: var(--paper);
  color: var(--paper-ink);
  font-size: 0.85rem;
}
h2 { margin: 0; font-size: 1.15rem }
.aside { margin: 0 0 0.4rem; font-size: 0.78rem; color: #6b564b }

dl { display: block; margin: 0 }
dl > div { display: grid; grid-template-columns: 3.1rem 1fr; padding: 0.35rem 0; border-top: 1px solid #33231d22 }
dt { color: var(--paper-accent); font: italic 0.95rem / 1.35 var(--font-heading) }
dd { position: relative; display: flex; flex-wrap: wrap; gap: 0.1rem; margin: 0 }

.purse { display: grid; gap: 0.2rem; padding-left: 0.25rem }
.bar { position: relative; height: 6px; border-radius: 3px; background: #33231d1f }
.bar span { position: absolute; inset-block: 0; min-width: 3px; border-radius: 3px; background: #b9862c; transition: inset 0.4s }

.heard { list-style: none; margin: 0.2rem 0 0; padding: 0 }
.heard li { margin: 0; padding: 0.3rem 0; border-top: 1px solid #33231d22; line-height: 1.25 }
.heard div { display: flex; justify-content: space-between; font-size: 0.8rem }
.heard q.refusal { color: var(--paper-accent) }
.heard q { display: block; font: italic 0.88rem / 1.15 var(--font-heading); color: #5b463b }
