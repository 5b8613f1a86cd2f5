.tally { display: grid; grid-template-columns: repeat(auto-fit, minmax(9rem, 1fr)); gap: 1rem }
.tally div { padding-inline-start: 0.8rem; border-inline-start: 3px solid var(--tone) }
.tally .nothing { --tone: var(--muted-foreground); border-color: var(--border) }
.tally dt { font-weight: 600; color: var(--foreground) }
.tally b { font-size: 1.5rem; line-height: 1.1; color: var(--tone) }
.tally dd { margin: 0; font-size: 0.8rem; color: var(--muted-foreground) }

.board { margin-top: 2rem; display: grid; grid-template-columns: minmax(0, 1fr) 19rem; gap: 1.5rem }
.scenes { display: grid; gap: 1.5rem; align-content: start }
.scene { display: grid; gap: 0.6rem; border: 0; padding: 0 }
.scene h2 { margin: 0 }
.tiles { display: grid; grid-template-columns: repeat(auto-fill, minmax(15rem, 1fr)); gap: 0.75rem }
.tile { display: grid; gap: 0.6rem; align-content: start; color: inherit; text-decoration: none }
.tile:hover { border-color: var(--primary) }
.tile header { display: flex; justify-content: space-between; align-items: center; gap: 0.5rem; min-height: 1.5rem }
.tile h3 { margin: 0; font-size: 0.95rem }
.tile p { margin: 0; font-size: 0.8rem; color: var(--muted-foreground) }

.welcome { display: grid; justify-items: center; gap: 1rem; max-width: 34rem; margin: 12vh auto; text-align: center }

@media (max-width: 52rem) {
  .board { grid-template-columns: minmax(0, 1fr) }
  .scenes { order: 1 }
}
