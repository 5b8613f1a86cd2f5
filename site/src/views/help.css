h2, h3 { margin: 0 }
.topic { margin-top: 1.25rem }
.topic p { margin: 0.25rem 0 0; color: var(--muted-foreground) }
