.pair { display: grid; grid-template-columns: repeat(auto-fit, minmax(11rem, 1fr)); gap: 1rem }
.labeled { display: grid; gap: 0.35rem; align-content: start }
.labeled :global(input) { width: 100% }
.labeled small { color: var(--muted-foreground) }
.labeled .mistake { color: var(--slow); overflow-wrap: anywhere }
.labeled .unlisted { color: var(--doubt) }
#build, #timings { font-family: var(--figures) }
