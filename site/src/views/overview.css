.scene { display: grid; gap: 0.6rem; border: 0; padding: 0 }
.scene h2 { margin: 0 }
.tiles { display: grid; grid-template-columns: repeat(auto-fill, minmax(15.5rem, 1fr)); gap: 0.75rem }
.tile { display: grid; gap: 0.6rem; align-content: start; color: inherit; text-decoration: none }
.tile:hover { border-color: var(--primary) }
.tile header { display: flex; justify-content: space-between; align-items: center; gap: 0.5rem; min-height: 1.5rem }
.tile h3 { margin: 0; font-size: 0.95rem }
.tile p { margin: 0; font-size: 0.8rem; color: var(--muted-foreground) }

.welcome { display: grid; justify-items: center; gap: 1rem; max-width: 34rem; margin: 12vh auto; text-align: center }
