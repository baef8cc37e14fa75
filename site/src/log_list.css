ol { display: grid; gap: 0.6em; align-content: start; margin: 0; padding: 0; list-style: none }
li { margin: 0; font-size: 0.92em; line-height: 1.35; overflow-wrap: anywhere }
time { color: var(--muted-foreground); white-space: nowrap }
.condemned { color: light-dark(#b23a16, var(--stop)) }
