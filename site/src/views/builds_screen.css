.back { display: inline-flex; align-items: center; gap: 0.3rem; width: fit-content; text-decoration: none }

form { display: grid; grid-template-columns: minmax(0, 1fr); gap: 0.5rem; max-width: none }
textarea { field-sizing: fixed; height: 7rem; font-family: var(--figures); white-space: pre }
.mistake { color: var(--slow) }

.row-buttons { display: flex; justify-content: end; gap: 0.25rem; margin-block: -0.4rem }
.row-buttons button { margin: 0 }
