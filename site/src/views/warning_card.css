.spell, .rise { display: grid; gap: 0.4rem; padding: 1.25rem }
h3 { margin: 0; font-size: 1.15rem; color: var(--doubt) }
p { margin: 0; max-width: none }
