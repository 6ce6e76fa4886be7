.counter {
  display: grid;
  grid-template-columns: repeat(auto-fit, minmax(15rem, 1fr));
  gap: 0.8rem 1.5rem;
  align-content: start;
}

.reckoning { display: block; margin: 0.3rem 0 0; font-size: 0.85rem }
.reckoning > div {
  display: flex;
  align-items: baseline;
  justify-content: space-between;
  gap: 0.6rem;
  padding: 0.08rem 0;
}
dt { color: var(--muted-foreground); font-weight: 400 }
dt i { font: italic 1.08em var(--font-heading); color: var(--paper) }
dd { margin: 0; font-variant-numeric: tabular-nums }
.reckoning > .total { margin-top: 0.2rem; border-top: 1px solid #ffffff30 }
.total dt { color: inherit }
.total dd { font: 600 1.3rem / 1.4 var(--font-heading); color: var(--gold) }

.haggle { display: grid; gap: 0.25rem; align-content: start; margin: 0 }
.asking {
  display: grid;
  grid-template-columns: auto minmax(0, 1fr) 5rem;
  align-items: center;
  gap: 0.6rem;
}
.asking input { width: 100%; font: 600 1.25rem var(--font-heading); text-align: end }
.asking button { width: 100% }

.gauge {
  appearance: none;
  width: 100%;
  height: 1.6rem;
  margin: 0;
  padding: 0;
  background: none;
  cursor: pointer;
}
.gauge {
  --track: linear-gradient(90deg, #58a873 var(--sure), #e9be68 0, #dd8a45 var(--hopeless), #8c3030 0);
}
.gauge::-webkit-slider-runnable-track { height: 8px; border-radius: 4px; background: var(--track) }
.gauge::-moz-range-track { height: 8px; border-radius: 4px; background: var(--track) }
.gauge::-webkit-slider-thumb {
  appearance: none;
  width: 12px;
  height: 24px;
  margin-top: -8px;
  border: 2px solid var(--panel);
  border-radius: 5px;
  background: var(--paper);
}
.gauge::-moz-range-thumb {
  width: 8px;
  height: 20px;
  border: 2px solid var(--panel);
  border-radius: 5px;
  background: var(--paper);
}

.prospects {
  display: grid;
  align-content: start;
  min-height: 2.6rem;
  margin: 0;
  font-size: 0.85rem;
}
.pleasing { display: flex; align-items: center; gap: 0.4rem; min-height: 2.4em; font-size: 0.85rem }
.pleasing p { flex: 1; margin: 0; line-height: 1.2 }
.tip { color: var(--gold); white-space: nowrap }
.gamble { color: var(--gold) }
.leave { display: flex; flex-wrap: wrap; align-items: center; gap: 0 0.9rem; font-size: 0.85rem }
.leave button { font-size: inherit }
.tries { flex: 1; white-space: nowrap }
