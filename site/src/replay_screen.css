.controls { display: flex; flex-wrap: wrap; align-items: center; gap: 0.5em 1em }
.controls button { min-width: 6rem }
.controls input { flex: 1; width: auto; min-width: 12rem }
.clock { min-width: 9.5em; margin: 0; font-size: 1.15em; font-weight: 600; text-align: end }

.days { display: grid; grid-template-columns: repeat(7, minmax(0, 1fr)); gap: 0.5em }

.day {
  display: grid;
  grid-template-columns: minmax(0, 1fr) 4.6em;
  gap: 0.1em 0.5em;
  align-items: center;
  padding: 0.45em 0.7em;
  border: 1px solid var(--wall-line);
  border-radius: 0.5em;
  background: var(--wall-panel);
  font-size: 1em;
  text-align: start;
}

.day:hover { border-color: var(--wall-muted) }
.day small, .lifts-up { font-size: 0.9em; text-align: end }
.lifts-up { color: var(--lit) }
.lifts-up.zero { color: var(--wall-muted) }
.bar { height: 0.4em; border-radius: 0.2em; background: #66584a }
.played .bar { background: #c9975a }

/* The controls take room from the scoreboard, so it's drawn a little smaller. */
@media (min-width: 64rem) {
  .replay { min-height: 58em; font-size: max(11px, min(0.95vw, 1.55vh)) }
}

@media (max-width: 63.99rem) {
  .days { gap: 0.25em }
  .day {
    grid-template-columns: minmax(0, 1fr);
    padding: 0.5em 0.25em;
    font-size: 0.75em;
    white-space: nowrap;
  }
  .day small { display: none }
  .lifts-up, .clock { text-align: start }
  .replay h1 { width: 100% }
}
