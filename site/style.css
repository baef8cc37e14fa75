@import "stet/look";

/* The build works out the page's colors from this one. `stet doc PAGE-PARTS.look` has the other settings, and the classes. */
@palette { color: #a8551a; gray: warm }

:root {
  --font-heading: "Iowan Old Style", Charter, Georgia, "Liberation Serif", serif;

  /* The scoreboard and the drawings are dark on every device. */
  --wall: #14110e;
  --wall-panel: #1d1915;
  --wall-line: #372f27;
  --wall-text: #f5ede1;
  --wall-muted: #b3a594;
  --lit: #5fe394;
  --stop: #ff8562;
}

.wall-ground {
  display: grid;
  gap: 0.8em;
  align-content: start;
  min-height: calc(100dvh - var(--look-bars, 0px));
  padding: 1.1em clamp(1em, 2.5vw, 1.6em);
  background: var(--wall);
  color: var(--wall-text);
}

.account-link { color: inherit; text-decoration: none }

.sign-in { width: 100%; max-width: 24rem; margin-inline: auto }
.signed-out { visibility: hidden }
.sign-in-again { width: 26rem; border: 0; background: none; box-shadow: none }
.sign-in-again[open] { display: grid; gap: 1rem }
.sign-in-again > .row { order: -1 }
.sign-in-again::backdrop { background: var(--background) }
fieldset[name=code] { display: contents }
