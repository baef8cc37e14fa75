.lift {
  --tone: var(--wall-muted);
  container-type: inline-size;
  display: grid;
  grid-template-columns: minmax(0, 1fr);
  grid-template-rows: auto minmax(0, 1fr);
  padding: 0.7em;
  border: 1px solid var(--wall-line);
  border-radius: 0.7em;
  background: var(--wall-panel);
  color: inherit;
  text-decoration: none;
}

.lift.up { --tone: var(--lit); border-color: #27583b; background: #16201a }
.lift.waiting { --tone: var(--lit) }
.lift.next { --tone: var(--stop); border-color: var(--stop); box-shadow: 0 0 1.5em #ff7a5526 }
.lift:hover { border-color: var(--tone) }

.caption { display: flex; align-items: start; justify-content: space-between; gap: 0.2em 0.5em }
h3 { margin: 0; font-size: 1.25em }
p { display: grid; flex: none; margin: 0; font-size: 0.85em; line-height: 1.3; text-align: end }
strong { color: var(--tone) }
.tally { color: var(--wall-muted) }
.why { color: var(--stop) }

/* A long name has the card's whole width. */
.long-name .caption { flex-direction: column }
.long-name h3 { font-size: 1em; line-height: 1.15 }
.long-name p { display: flex; flex-wrap: wrap; column-gap: 0.6em; text-align: start }

.place {
  display: inline-grid;
  place-items: center;
  width: 1.7em;
  height: 1.7em;
  border-radius: 50%;
  background: var(--tone);
  color: var(--wall);
  font: 700 0.7em var(--font-sans);
  vertical-align: 0.15em;
}

/* A wide board sets each card's height, so the next query can go by the card's shape. */
@container wide-board (min-width: 0) {
  .lift { container-type: size }
}

/* In a wide card, a short caption fits in the corners beside a roof. */
@container (min-aspect-ratio: 3 / 2) and (min-width: 18em) {
  .gabled .caption { height: 0 }
}

@container (max-width: 14em) {
  .caption { flex-direction: column }
  p { text-align: start }
}
