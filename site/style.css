@import "stet/look";

@palette { color: #e2b45a; gray: warm }

/* Each screen's own styles are beside its views, in src/views/. */
:root {
  --radius: 10px;
  --font-heading: "Iowan Old Style", "Palatino Linotype", Palatino, Georgia, "Liberation Serif", serif;
  --gold: #e9be68;
  --heart: #e2504c;
  --gain: #8fd3a0;
  --loss: #f29a8a;
  --panel: #2a1d1e;
  --line: #ffffff14;
  --paper: #f5ebd3;
  --paper-ink: #33231d;
  --paper-accent: #8f3a2c;
}

/* The look's surfaces, warmed to match the shop. The page is always dark. */
.dark {
  --background: #211718;
  --card: #2a1d1e;
  --popover: #2a1d1e;
  --muted: #352625;
  --secondary: #47322d;
  --accent: #573e36;
  --muted-foreground: #c3b1a3;
  --input: #9a8578;
}

html, body { background: #181011 }

.page { max-width: 96rem; margin: auto; padding: 0 0.9rem 0.9rem; background: none; color: #f3e9d6 }
h1, h2, h3 { font-family: var(--font-heading); font-weight: 500; letter-spacing: 0 }

/* Opening usually takes a moment, which is too short to be told of. */
.opening { margin: 40vh 0 0; text-align: center; animation: appear 0.3s 0.5s backwards }
@keyframes appear { from { opacity: 0 } }

.top-bar {
  position: sticky;
  top: 0;
  z-index: 2;
  margin-inline: -0.9rem;
  padding-inline: 0.9rem;
  background: #181011;
  display: flex;
  flex-wrap: wrap;
  align-items: center;
  gap: 0 1.2rem;
  min-height: 3.4rem;
}
.top-bar h1 { margin: 0; font-size: 1.5rem; color: var(--gold) }
.top-bar p { margin: 0 }
.top-bar nav { display: flex; margin-left: auto }
.calendar { flex: 1; color: var(--muted-foreground); white-space: nowrap }
.cash b { font: 600 1.4rem var(--font-heading); color: var(--gold) }

.panel {
  padding: 0.8rem;
  border: 1px solid var(--line);
  border-radius: var(--radius);
  background: var(--panel);
}
.panel > header {
  display: flex;
  align-items: baseline;
  justify-content: space-between;
  gap: 0.6rem;
}
.panel h2 { margin: 0; font-size: 1.15rem }
.panel h2:focus-visible { outline: 2px solid var(--gold); outline-offset: 2px }

/* A page from the shopkeeper's notebook. */
.paper {
  padding: 0.7rem 0.8rem;
  border-left: 6px solid var(--paper-accent);
  border-radius: 4px var(--radius) var(--radius) 4px;
  background: var(--paper);
  color: var(--paper-ink);
  font-size: 0.85rem;
}

/* A price tag, with a hole for its string. */
.tag {
  padding: 0 0.4em 0 1.05em;
  background: radial-gradient(circle at 0.6em 50%, var(--panel) 1.5px, var(--paper) 2px);
  color: var(--paper-ink);
  font-size: 0.8rem;
  font-weight: 700;
  line-height: 1.5;
  clip-path: polygon(0.6em 0, 100% 0, 100% 100%, 0.6em 100%, 0 50%);
}

.gain { color: var(--gain) }
.loss { color: var(--loss) }

/* Where the sign doesn't fit beside the rest, it has a row of its own. */
@media (max-width: 80rem) {
  .top-bar .unsaved { order: 1; flex-basis: 100%; margin-bottom: 0.3rem }
}

@media (max-width: 760px) {
  .page { padding-inline: 0.5rem }
  .top-bar { gap: 0 0.5rem; margin-inline: -0.5rem; padding: 0.3rem 0.5rem }
  .top-bar h1 { font-size: 1.15rem }
}
