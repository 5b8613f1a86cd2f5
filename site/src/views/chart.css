svg { display: block; width: 100%; overflow: visible }
.sparkline { height: 4.5rem }
.chart { margin-inline: 0 }
.plot { padding: 0.75rem 0.75rem 2.25rem 4.25rem }
.plot svg { height: 19rem }

text { font: 0.72rem var(--figures); fill: var(--muted-foreground); text-anchor: middle }
.timing-axis text { text-anchor: end; dominant-baseline: central }
.rule { stroke: var(--border); stroke-opacity: 0.7 }

.band { fill: var(--tone); fill-opacity: 0.13; stroke: var(--tone); stroke-opacity: 0.35 }
.band.is-unconfirmed { stroke-dasharray: 3 3; stroke-opacity: 0.7 }
.level { stroke: var(--primary-text); stroke-width: 2.5; stroke-linecap: round }
.riser { stroke: var(--fast); stroke-width: 1.5; stroke-dasharray: 3 3 }
.riser.up { stroke: var(--slow) }

.step-label {
  font-size: 0.85rem;
  font-weight: 700;
  dominant-baseline: central;
  fill: var(--fast);
  stroke: var(--sheet);
  stroke-width: 5;
  stroke-linejoin: round;
  paint-order: stroke;
  pointer-events: none;
}
.step-label.up { fill: var(--slow) }

.dot, .timing { fill: var(--ink); fill-opacity: 0.4 }
.median { fill: var(--ink) }
.stray .median { fill: var(--sheet); stroke: var(--doubt); stroke-width: 2 }
.suggestion { font-size: 1.1rem; fill: var(--primary-text); cursor: default }
.off-chart { fill: var(--doubt) }
.reach { fill: var(--ink); fill-opacity: 0 }
.run:hover .reach { fill-opacity: 0.12 }

figcaption, .legend { display: flex; flex-wrap: wrap; align-items: center; gap: 0.5rem 1.25rem }
figcaption { justify-content: space-between }
.legend { margin: 0; padding: 0; font-size: 0.8rem; color: var(--muted-foreground) }
.legend li { display: flex; align-items: center; gap: 0.4rem; margin: 0 }
.legend li::before { content: ""; width: 8px; height: 8px; border-radius: 4px; box-sizing: border-box }
.legend .key-run::before { background: var(--ink) }
.legend .key-timing::before { background: var(--ink); opacity: 0.4; width: 4px; height: 4px }
.legend .key-stray::before { border: 2px solid var(--doubt) }
.legend .key-level::before { background: var(--primary-text); width: 18px; height: 3px }
.legend .key-band::before { background: var(--slow); opacity: 0.25; height: 14px; border-radius: 0 }
.legend .key-next::before { background: var(--primary-text); border-radius: 0; rotate: 45deg }

@media (max-width: 40rem) {
  .plot { padding-inline: 3.5rem 0 }
  .plot svg { height: 14rem }
  .build-axis text:nth-of-type(even) { display: none }
  .median { r: 3px }
}
