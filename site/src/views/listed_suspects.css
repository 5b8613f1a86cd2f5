details, .listed { margin: 0.6rem 0 0 }
.listed { padding: 0.6rem 0 0; border-top: 1px solid var(--border); list-style: none }
.long { max-height: 18rem; overflow: auto }
.suspect { display: flex; align-items: baseline; gap: 0.75rem; margin: 0; line-height: 24px }
.suspect b { font: 0.85rem/24px var(--figures); color: var(--muted-foreground) }
.suspect span { overflow-wrap: anywhere }
