@import "stet/look";

/* The build works out the page's colors from this one. */
@palette { color: #a8551a; gray: warm }

:root {
  --font-heading: "Iowan Old Style", Charter, Georgia, "Liberation Serif", serif;

  /* The scoreboard and the drawings are dark on every device. */
  --wall: #14110e;
  --wall-panel: #1d1915;
  --wall-line: #372f27;
  --wall-text: #f5ede1;
  --wall-muted: #b3a594;
  --lit: #5fe394;
  --stop: #ff8562;
}

h2 { font-family: var(--font-heading); font-size: 1.3rem }

/* A lift or a timber may have a name of 40 characters, with no space in it. */
hgroup, .joint, .pieces, .lift, .holdups, .order-row, .row-link, .preview, .faults, dialog h2 {
  overflow-wrap: anywhere;
}

:is(.standing, .joint) .badge, .button.neighbor {
  flex-basis: auto;
  height: auto;
  max-width: 100%;
  white-space: normal;
  overflow-wrap: anywhere;
}

.wall-ground {
  --height: calc(100dvh - var(--look-bars));
  display: flex;
  flex-direction: column;
  gap: 0.9em;
  min-height: var(--height);
  padding: 1em clamp(1em, 2.5vw, 1.6em);
  background: var(--wall);
  color: var(--wall-text);
}

.wall-ground.on-wall { --height: 100dvh }

/* These two decide when the scoreboard is wide, and tell other style sheets by making the ground a
   container of that name. It then fits the window, and all that's in it is sized in ems to scale
   with it. */
@media (min-width: 64rem) {
  .wall-ground {
    container: wide-board / inline-size;
    height: var(--height);
    min-height: 52em;
    font-size: max(11px, min(1vw, 1.75vh));
  }
  .wall-ground:has(.scrolled) { height: auto }
}

/* Nobody can scroll the wall, so it's wide on a small display too, and scales all the way. */
@media (min-width: 800px) and (min-height: 450px) {
  .wall-ground.on-wall {
    container: wide-board / inline-size;
    height: var(--height);
    min-height: 0;
    font-size: min(1vw, 1.75vh);
  }
}

.wall-heading {
  display: flex;
  flex-wrap: wrap;
  align-items: center;
  gap: 0.2em 1.2em;
  padding-bottom: 0.7em;
  border-bottom: 1px solid var(--wall-line);
}

.wall-heading > * { margin: 0 }
.wall-heading h1 { margin-inline-end: auto; font-size: 1.8em; overflow-wrap: anywhere }
.crane-day { color: var(--wall-muted); font-size: 1.2em }
.crane-day b { color: var(--wall-text) }

/* A timber's mark, as if chalked on its end grain. */
.mark {
  padding: 0.25em 0.45em;
  border-radius: 0.25em;
  background: #e3c194;
  color: #3a2510;
  font-weight: 700;
  font-variant-numeric: tabular-nums;
  white-space: nowrap;
}

h1 .mark { font: 700 0.65em var(--font-sans); vertical-align: 0.18em }

/* The ground for a drawing on a page that may be light. */
.slate {
  display: grid;
  gap: 0.75rem;
  padding: 1rem;
  border-radius: 0.75rem;
  background: var(--wall);
}

.with-aside { display: grid; gap: 1.5rem 2rem; align-items: start }
.standing .holder-bar { margin-inline-end: auto }
.holder-bar p { margin: 0 0.5rem 0 0; font-weight: 600 }
.show-all, .empty .row { margin-top: 0.6rem }
.row-link .mark { margin-inline-end: 0.3em }
dialog form p { margin: 0 }
.joints { margin: 0; padding: 0 }

@media (min-width: 60rem) {
  .with-aside { grid-template-columns: minmax(0, 1fr) 23rem }
}

.account-link { color: inherit; text-decoration: none }

.porch {
  display: grid;
  gap: 1rem;
  align-content: center;
  width: 100%;
  max-width: 28rem;
  min-height: 100dvh;
  margin-inline: auto;
  padding: 1rem;
}
.shell .porch { min-height: 0; padding-top: 2rem }
.sign-in { width: 100% }
.signed-out { visibility: hidden }
.sign-in-again { width: 26rem; border: 0; background: none; box-shadow: none }
.sign-in-again[open] { display: grid; gap: 1rem }
.sign-in-again > .row { order: -1 }
.sign-in-again::backdrop { background: var(--background) }
fieldset[name=code] { display: contents }
