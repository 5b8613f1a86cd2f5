.row-buttons { display: flex; justify-content: end; gap: 0.25rem; margin-block: -0.4rem }
.row-buttons button { margin: 0 }
.timings { font: 0.8rem var(--figures); word-spacing: 0.3em; color: var(--muted-foreground) }
.stray { color: var(--doubt) }
