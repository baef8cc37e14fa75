.scoreboard { display: grid; gap: 1em }

.headline {
  display: grid;
  grid-template-columns: auto minmax(0, 3fr) minmax(0, 5fr);
  gap: 1em 2em;
  align-items: center;
}

.barn { height: 14em }
.lifts { display: grid; grid-template-columns: repeat(auto-fill, minmax(16em, 1fr)); gap: 0.7em }

h2 { margin: 0; color: var(--wall-muted); font-size: 1.25em; font-weight: 400; font-style: italic }
p { margin: 0 }
.figure { display: flex; align-items: center; gap: 0.8em; font-family: var(--font-heading) }
.figure b { color: var(--lit); font-size: 9em; line-height: 1; font-variant-numeric: lining-nums tabular-nums }
.figure span { font-size: 2.6em; line-height: 1.05 }
.figure small { display: block; color: inherit; font-size: 0.62em }
.totals { display: grid; color: var(--wall-muted) }

@media (max-width: 64rem) {
  .headline { grid-template-columns: auto minmax(0, 1fr) }
}

@media (max-width: 40rem) {
  .headline { grid-template-columns: minmax(0, 1fr) }
  .figure b { font-size: 6.5em }
  .barn { order: 1; height: 11em }
  .lifts { grid-template-columns: repeat(2, minmax(0, 1fr)) }
}
