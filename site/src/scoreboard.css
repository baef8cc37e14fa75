.scoreboard {
  display: grid;
  flex: 1;
  grid-template-rows: auto minmax(0, 1fr) auto;
  gap: 0.9em;
  min-height: 0;
}

.headline {
  display: grid;
  grid-template-columns: auto minmax(0, 1fr) minmax(0, 50em);
  gap: 1em 2em;
  align-items: start;
}

/* This is as tall as a full list of holdups, so the lifts below don't jump as that changes. */
.barn { height: 14.6em }

.lifts {
  display: grid;
  grid-template-columns: repeat(var(--columns), minmax(0, 1fr));
  grid-auto-rows: minmax(0, 1fr);
  gap: 0.7em;
}

.latest {
  display: grid;
  gap: 0.4em;
  align-content: start;
  padding: 0.6em 0.8em 2em;
  overflow: hidden;
  mask-image: linear-gradient(to top, transparent, black 2em);
}

.holdups { display: grid; gap: 0.6em }
.holdups-heading { display: flex; flex-wrap: wrap; align-items: baseline; gap: 0 1em }
.holdups h2 {
  margin-inline-end: auto;
  color: var(--stop);
  font-size: 1.6em;
  font-weight: 700;
  font-style: normal;
}
.holdups p { color: var(--wall-muted) }
.holdups .showing { color: var(--wall-text); font-weight: 600 }
.holdups .all-ready { margin-top: 0.8em; color: var(--lit); font-size: 3.4em }

h2 { margin: 0; color: var(--wall-muted); font-size: 1.4em; font-weight: 400; font-style: italic }
p { margin: 0 }
.figure { display: flex; align-items: center; gap: 0.8em; font-family: var(--font-heading) }
.figure b {
  color: var(--lit);
  font-size: 9em;
  line-height: 1;
  font-variant-numeric: lining-nums tabular-nums;
}
.figure .zero { color: var(--stop) }
.figure span { font-size: 2.6em; line-height: 1.05 }
.figure small { display: block; color: inherit; font-size: 0.62em }
.totals { display: grid; color: var(--wall-muted) }

/* With more than two rows of lifts, the wall's words make room for them. Other screens scroll. */
@media (min-width: 64rem), (min-width: 800px) and (min-height: 450px) {
  .shrunk .lifts { font-size: 0.68em }
  .shrunk .holdups { font-size: 0.8em }
}

@media (min-width: 64rem) {
  .scrolled .lifts { grid-auto-rows: 15em }
}

@media (max-width: 63.99rem) {
  .headline { grid-template-columns: auto minmax(0, 1fr) }
  .holdups, .latest { grid-column: 1 / -1 }
  .lifts { grid-template-columns: repeat(3, minmax(0, 1fr)); grid-auto-rows: auto }
}

@media (max-width: 40rem) {
  .headline { grid-template-columns: minmax(0, 1fr) }
  .figure b { font-size: 6.5em }
  .barn { order: 1; height: 11em }
  .lifts { grid-template-columns: repeat(2, minmax(0, 1fr)) }
}

/* The wall keeps the wide layout. */
@media (min-width: 800px) and (min-height: 450px) {
  :global(.on-wall) .headline { grid-template-columns: auto minmax(0, 1fr) minmax(0, 50em) }
  :global(.on-wall) :is(.holdups, .latest) { grid-column: auto }
  :global(.on-wall) .lifts {
    grid-template-columns: repeat(var(--columns), minmax(0, 1fr));
    grid-auto-rows: minmax(0, 1fr);
  }
}
