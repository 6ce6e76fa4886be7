dl { display: block; margin: 0 }
dl > div {
  display: grid;
  grid-template-columns: 3.1rem 1fr;
  padding: 0.35rem 0;
  border-top: 1px solid #33231d22;
}
dt { color: var(--paper-accent); font: italic 0.95rem / 1.35 var(--font-heading) }
dd { position: relative; display: flex; flex-wrap: wrap; gap: 0.1rem; margin: 0 }

.purse { display: grid; gap: 0.2rem; padding-left: 0.25rem }
.bar { position: relative; height: 6px; border-radius: 3px; background: #33231d1f }
.bar span {
  position: absolute;
  inset-block: 0;
  min-width: 3px;
  border-radius: 3px;
  background: #b9862c;
  transition: inset 0.4s;
}
