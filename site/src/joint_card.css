.joint { display: grid; gap: 0.7rem; margin: 0; padding: 0.9rem }
.heading { display: flex; flex-wrap: wrap; align-items: baseline; gap: 0.5rem }
h3 { flex: 1 1 60%; margin: 0; font-size: 1.05rem }

.steps {
  display: grid;
  grid-template-columns: repeat(4, minmax(0, 1fr));
  gap: 0.45rem;
  margin: 0;
  padding: 0;
}

/* These are the colors of the lamps on the wall. */
.step { display: grid; min-height: 5rem; margin: 0; line-height: 1.3 }
.laid_out { --tone: #4a90f0 }
.checked { --tone: #a9a2c4 }
.cut { --tone: #ffc21f }
.fitted { --tone: #3fc877 }

.step > div {
  display: grid;
  align-content: start;
  padding: 0.55rem 0.65rem;
  border-radius: var(--radius);
}
.step > button { height: auto; font-size: 1rem; white-space: normal }
.done { position: relative; background: color-mix(in srgb, var(--tone) 22%, var(--card)) }
.done b { display: flex; align-items: center; gap: 0.25rem }
.done .link { justify-self: start; margin-top: 0.2rem; font-size: 0.85rem }
.by { overflow: hidden; text-overflow: ellipsis; white-space: nowrap }
.later { border: 1px dashed var(--input); color: var(--muted-foreground) }
.later b { font-weight: 500 }

@media (max-width: 40rem) {
  .steps { grid-template-columns: repeat(2, minmax(0, 1fr)) }
}
