.slowdown { display: grid; grid-template-columns: minmax(0, 1fr) 20rem; gap: 1.5rem; padding: 1.25rem }
.evidence { display: grid; grid-template-columns: minmax(0, 1fr); gap: 0.4rem; align-content: start }
header { display: flex; flex-wrap: wrap; align-items: center; gap: 0.25rem 0.75rem; margin-bottom: 0.5rem }
h3 { margin: 0; font-size: 1.15rem }
p { margin: 0 }
.levels { margin-inline-start: auto; font: 0.85rem var(--figures); color: var(--muted-foreground) }

.strip { display: flex; gap: min(3px, 0.4%); height: 1.75rem }
.strip span { flex: 1 1 0; border-radius: 3px }
.strip .bar { min-width: 8px }
.mark-fast { background: var(--fast) }
.mark-slow { background: var(--slow) }
.mark-next { background: var(--primary-text) }
.mark-unclear { background: var(--doubt) }
.mark-untested { background: color-mix(in srgb, var(--foreground) 11%, transparent) }
.mark-skipped { background: repeating-linear-gradient(135deg, var(--muted-foreground) 0 1px, transparent 1px 5px) }

.ends { max-width: none; display: flex; justify-content: space-between; gap: 1rem; font: 0.78rem var(--figures); color: var(--muted-foreground) }
.ends :first-child { color: var(--fast) }
.ends :last-child { color: var(--slow); text-align: end }

.facts { display: grid; gap: 0.35rem; margin: 0.6rem 0 0; padding: 0 }
.facts li { display: flex; align-items: start; gap: 0.5rem; margin: 0 }
.facts :global(svg) { flex: none; margin-top: 0.2em; opacity: 0.7 }
.facts button { flex: none }
.doubt { color: var(--doubt) }

.advice { display: grid; gap: 0.3rem; align-content: center; padding-inline-start: 1.5rem; border-inline-start: 1px solid var(--border); outline: none }
.advice h4 { margin: 0; font-size: 0.85rem; color: var(--muted-foreground) }
.advice strong { font: 700 2rem/1.15 var(--figures); color: var(--tone); overflow-wrap: anywhere }
.advice .next { color: var(--primary-text) }
.advice p { font-size: 0.85rem; color: var(--muted-foreground) }
.advice .description { font-size: 1rem; color: var(--foreground); overflow-wrap: anywhere }
.choices { display: flex; flex-wrap: wrap; gap: 0.4rem; margin-top: 0.4rem }

@media (max-width: 52rem) {
  .slowdown { grid-template-columns: minmax(0, 1fr); gap: 1rem; padding: 1rem }
  .levels { flex-basis: 100% }
  .advice { padding: 1rem 0 0; border: 0; border-top: 1px solid var(--border) }
}
