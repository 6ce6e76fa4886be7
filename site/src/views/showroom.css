.showroom {
  display: grid;
  grid-template: "rack stage notes" auto "rack counter notes" 1fr / 21rem minmax(0, 1fr) 17.5rem;
  gap: 0.6rem 0.8rem;
  min-height: min(100dvh - 4.4rem, 21vw + 28rem, 52rem);
}
.stage { grid-area: stage }
.counter-side { grid-area: counter; display: grid }
.notes-side { grid-area: notes }

/* The rack is as tall as the other columns, and scrolls inside that. */
.rack-side { grid-area: rack; display: grid; grid-template-rows: minmax(0, 1fr); contain: size }

.welcome p { margin: 0.1rem 0 0; font-size: 0.9rem }
.welcome ul {
  display: grid;
  grid-template-columns: repeat(auto-fit, minmax(10rem, 1fr));
  gap: 0.6rem 1.4rem;
  margin: 0.8rem 0;
  padding: 0;
  list-style: none;
  font-size: 0.9rem;
  color: var(--muted-foreground);
}
.welcome li { margin: 0; line-height: 1.35 }
.welcome b { display: block; color: var(--gold); font: italic 1.15rem / 1.5 var(--font-heading) }

@media (max-width: 1150px) {
  .showroom { grid-template: "rack stage" "rack counter" "rack notes" 1fr / 19rem minmax(0, 1fr) }
}

@media (max-width: 760px) {
  .showroom { grid-template: "stage" "rack" "counter" "notes" 1fr / minmax(0, 1fr) }
  .rack-side { contain: inline-size; grid-template-columns: minmax(0, 1fr) }
}
