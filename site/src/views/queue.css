.queue { display: grid; grid-template-columns: minmax(0, 1fr); gap: 0.6rem; align-content: start }
h2 { margin: 0 }
h3 { margin: 1.25rem 0 0; font-size: 0.95rem }
select { flex: 1 }
ul { margin: 0; padding: 0 }
p { margin: 0.75rem 0 0 }

li { display: flex; justify-content: space-between; align-items: center; gap: 0.75rem; margin: 0.75rem 0 0; padding-top: 0.75rem; border-top: 1px solid var(--border) }
li div { display: grid; overflow-wrap: anywhere }
li :global(a) { font-weight: 600; color: inherit; text-decoration: none }
li :global(a:hover) { text-decoration: underline }
li small { color: var(--muted-foreground) }
.errand b { color: var(--tone) }
li button { flex: none; color: var(--primary-text); background: color-mix(in srgb, var(--primary) 11%, transparent) }
