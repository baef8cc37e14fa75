/* This is the layout for a tablet. A phone's and a wide board's are at the end. */
.scoreboard {
  display: grid;
  flex: 1;
  grid-template-rows: auto minmax(0, 1fr) auto;
  gap: 0.9em;
  min-height: 0;
}

.headline {
  display: grid;
  grid-template-columns: auto minmax(0, 1fr);
  gap: 1em 2em;
  align-items: start;
}

/* This is as tall as a full list of holdups, so the lifts below don't jump as that changes. */
.barn { height: 14.6em }

.lifts { display: grid; grid-template-columns: repeat(3, minmax(0, 1fr)); gap: 0.7em }
.holdups, .latest { grid-column: 1 / -1 }

.latest {
  display: grid;
  gap: 0.4em;
  align-content: start;
  padding: 0.6em 0.8em 2em;
  overflow: hidden;
  mask-image: linear-gradient(to top, transparent, black 2em);
}

.holdups { display: grid; gap: 0.6em }
.holdups-heading { display: flex; flex-wrap: wrap; align-items: baseline; gap: 0 1em }
.holdups h2 {
  margin-inline-end: auto;
  color: var(--stop);
  font-size: 1.6em;
  font-weight: 700;
  font-style: normal;
}
.holdups p { color: var(--wall-muted) }
.holdups .showing { color: var(--wall-text); font-weight: 600 }
.holdups .all-ready { margin-top: 0.8em; color: var(--lit); font-size: 3.4em }

h2 { margin: 0; color: var(--wall-muted); font-size: 1.4em; font-weight: 400; font-style: italic }
p { margin: 0 }
.figure { display: flex; align-items: center; gap: 0.8em; font-family: var(--font-heading) }
.figure b {
  color: var(--lit);
  font-size: 9em;
  line-height: 1;
  font-variant-numeric: lining-nums tabular-nums;
}
.figure .zero { color: var(--stop) }
.figure span { font-size: 2.6em; line-height: 1.05 }
.figure small { display: block; color: inherit; font-size: 0.62em }
.totals { display: grid; color: var(--wall-muted) }

@media (max-width: 40rem) {
  .headline { grid-template-columns: minmax(0, 1fr) }
  .figure b { font-size: 6.5em }
  .barn { order: 1; height: 11em }
  .lifts { grid-template-columns: repeat(2, minmax(0, 1fr)) }
}

/* style.css says when there's such a container, on the wall and elsewhere. */
@container wide-board (min-width: 0) {
  .headline { grid-template-columns: auto minmax(0, 1fr) minmax(0, 50em) }
  .holdups, .latest { grid-column: auto }
  .lifts {
    grid-template-columns: repeat(var(--columns), minmax(0, 1fr));
    grid-auto-rows: minmax(0, 1fr);
  }

  /* With more than two rows of lifts, the wall's words make room for them. Other screens scroll. */
  .shrunk .lifts { font-size: 0.68em }
  .shrunk .holdups { font-size: 0.8em }
  .scrolled .lifts { grid-auto-rows: 15em }
}
