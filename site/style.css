@import "stet/look";

/* These are the styles that the screens share. Each file in src/views/ has the rest beside it. */
@palette { color: #4f46c8; gray: warm }

:root {
  --paper: light-dark(#faf8f3, #161514);
  --sheet: light-dark(#fff, #201f1d);
  --ink: light-dark(#2b2a5c, #cfccff);
  --slow: light-dark(#c23a12, #ff8f66);
  --fast: light-dark(#0b7561, #52d1b2);
  --doubt: light-dark(#8f6400, #e8bc4a);
  --pinned: light-dark(#ad1f6b, #ff85bf);
  --figures: ui-monospace, "SF Mono", "Cascadia Mono", Menlo, "DejaVu Sans Mono", monospace;
}

body, .shell { background: var(--paper) }
main.flow { max-width: 82rem }
h1 .muted { font-weight: 400; font-size: inherit }
h1, h2, h3 { overflow-wrap: anywhere }

.is-open { --tone: var(--slow) }
.is-pinned { --tone: var(--pinned) }
.is-unconfirmed { --tone: var(--doubt) }
.is-recovered { --tone: var(--fast) }

.finding {
  color: var(--tone);
  background: color-mix(in srgb, var(--tone) 11%, transparent);
  border-color: transparent;
}

.panel { background: var(--sheet); border: 1px solid var(--border); border-radius: 12px; padding: 1rem }

.inline-field { display: flex; align-items: center; gap: 0.5rem; font-weight: 400; white-space: nowrap }
.inline-field select { width: auto; min-width: 0 }

/* On the right, a toast would cover the buttons that a hunt presses again and again. */
.toasts { --toasts-inset: auto auto 1rem 1rem }
