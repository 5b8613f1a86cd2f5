.labeled { display: grid; gap: 0.35rem }
.labeled input { width: 100% }
.labeled small { color: var(--muted-foreground) }
.labeled .mistake { color: var(--slow); overflow-wrap: anywhere }
