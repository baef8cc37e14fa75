.pieces {
  display: grid;
  grid-template-columns: repeat(auto-fill, minmax(min(100%, 21em), 1fr));
  gap: 0.45em;
  margin: 0;
  padding: 0;
  list-style: none;
}

li { margin: 0 }

a {
  display: flex;
  align-items: center;
  gap: 0.7em;
  height: 100%;
  padding: 0.5em 0.7em;
  border: 1px solid var(--border);
  border-radius: 0.6em;
  background: var(--card);
  color: inherit;
  line-height: 1.25;
  text-decoration: none;
}

a:hover { border-color: var(--primary) }
.what { display: grid; flex: 1 }
.what b { font-size: 1.08em }
.what small { color: var(--muted-foreground); font-size: 0.9em }
.who { display: flex; align-items: center; gap: 0.45em; max-width: 42%; font-size: 0.95em }
.who :global(.avatar) { flex: none; width: 2.4em; height: 2.4em; font-size: 0.75em }
.holder { overflow: hidden; text-overflow: ellipsis; white-space: nowrap }
.nobody { color: light-dark(#b23a16, var(--stop)); font-weight: 600 }

/* A long name has a line to itself, so that six of them leave the wall room for its lifts. */
.wordy a { flex-wrap: wrap; gap: 0.1em 0.7em; padding-block: 0.35em; font-size: 0.9em }
.wordy .what { display: contents }
.wordy b { order: -1; width: 100% }
.wordy small { flex: 1 }
.wordy .mark { padding-block: 0.1em }
.wordy :global(.avatar) { width: 2em; height: 2em }
