.drawing { display: block; width: 100%; height: 100%; min-height: 0 }

/* Where nothing else sets a drawing's height, a tall lift doesn't make it any taller. */
.drawing:not(.whole-barn) { aspect-ratio: 356 / 296 }
.drawing.marked { aspect-ratio: 356 / 325 }

.sill { stroke: var(--wall-line); stroke-width: 2 }

/* An uncut timber is gray, and has to show from across the shop. */
.edge { stroke: #9aa2a9 }
.face { stroke: #808890; transition: stroke 0.5s }
.done .edge { stroke: #5c3d1c }
.done .face { stroke: #c9975a }
.borrowed.done:not(.flagged) { opacity: 0.45 }
.flagged .edge { stroke: #ffb199 }
.flagged .face, .key .face { stroke: #d9482b }
.chosen .edge { stroke: white; stroke-linecap: round }
.end-on { stroke-linecap: square }

.whole-barn .timber:not(.done) .edge { display: none }
.whole-barn .timber:not(.done) .face {
  stroke: #9aa2a9;
  stroke-width: 0.11em;
  vector-effect: non-scaling-stroke;
}

.tag rect { fill: #f3e3c8; stroke: var(--wall) }
.tag:hover rect, .tag:focus-visible rect { fill: white; stroke: var(--lit) }
.tag text { fill: #3a2510; font: 700 8.5px var(--font-sans); text-anchor: middle }
.tag { text-decoration: none }

.bulb {
  fill: var(--stage, var(--wall));
  stroke: var(--wall);
  stroke-width: 1.2;
  transition: fill 0.5s;
}
.bulb.blank { stroke: #d5dade }
.bulb.laid_out { --stage: #4a90f0 }
.bulb.checked { --stage: #f4f1ff }
.bulb.cut { --stage: #ffc21f }
.bulb.fitted { --stage: var(--lit) }

/* In a heap, a lamp may be a pixel wide, so an unfitted one has a rim that doesn't shrink with it. */
.heaped .bulb:not(.fitted, .blank) { stroke: var(--stage); stroke-width: 4px }
.heaped .bulb.blank { stroke: #808890 }
.heaped .bulb:not(.fitted) { vector-effect: non-scaling-stroke; stroke-linejoin: round }

.tick {
  fill: none;
  stroke: #06301a;
  stroke-width: 2;
  stroke-linecap: round;
  stroke-linejoin: round;
}
.halo { fill: var(--lit); opacity: 0.22 }

@media (prefers-reduced-motion: no-preference) {
  .halo { animation: light-up 1.2s ease-out }
}

@keyframes light-up {
  from { opacity: 0.8; transform: scale(1.7) }
}

.legend {
  display: flex;
  flex-wrap: wrap;
  gap: 0.3em 1.2em;
  margin: 0;
  padding: 0;
  color: var(--wall-muted);
  font-size: 0.85em;
}

.legend li { display: flex; align-items: center; gap: 0.3em; margin: 0 }
.legend svg { width: 1.6em; height: 1.6em }
