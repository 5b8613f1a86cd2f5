.back { display: inline-flex; align-items: center; gap: 0.3rem; width: fit-content; text-decoration: none }
.card-choices { align-self: end }
.card-choices:empty { display: none }
.cards { display: flex; flex-wrap: wrap; gap: 0.25rem }
.cards :global(a) { padding: 0.35rem 0.8rem; border-radius: 1rem; color: var(--muted-foreground); text-decoration: none }
.cards :global(a:hover) { color: var(--foreground) }
.cards :global(a[aria-current]) { background: var(--ink); color: var(--sheet) }

section { display: grid; grid-template-columns: minmax(0, 1fr); gap: 0.75rem; border: 0; padding: 0 }
section > :global(*) { margin: 0 }
section > header { display: flex; justify-content: space-between; align-items: center; gap: 1rem }
