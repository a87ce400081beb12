.string { gap: 0.75rem; break-inside: avoid }
.string.failing { border-color: var(--destructive) }
.unchecked :is(.swing, .figures b, .fault) { visibility: hidden }

/* Every verdict is as wide, so that no control moves as it changes. */
.badge { min-width: 5.5rem; justify-content: center }

h3 { flex: none; margin-right: 0.5rem; display: flex; align-items: center; gap: 0.5rem }
h3::before { content: ""; width: 0.85rem; height: 0.85rem; border-radius: 50%; background: var(--wire) }

.gauge { position: relative; height: 1.5rem; margin-top: 1.1rem; border-radius: 6px; background: var(--success-soft) }
.gauge > div { position: absolute; inset-block: 0 }
.gauge span { position: absolute; bottom: 100%; font-size: 0.75rem; white-space: nowrap }

.too-low, .too-high {
  background: repeating-linear-gradient(135deg, color-mix(in srgb, currentColor 22%, var(--card)) 0 2px, var(--card) 2px 7px);
}
.too-low { border-right: 2px solid; color: var(--muted-foreground) }
.too-low span { right: 0; translate: 50% }
.too-high { right: 0; border-left: 2px solid; color: var(--destructive) }
.too-high span { left: 0; translate: -50% }

.gauge > .swing { inset-block: 0.35rem; border-radius: 3px; background: linear-gradient(90deg in oklab, #f58a2e, #3390ea) }

@media (prefers-reduced-motion: no-preference) {
  .swing { transition: left 0.2s, width 0.2s }
}

.figures { display: grid; grid-template-columns: repeat(3, 1fr); gap: 0.75rem; align-items: start; margin: 0 }
.figures > div { display: block }
.figures dt { display: flex; align-items: center; gap: 0.3rem; font-size: 0.8rem; color: var(--muted-foreground) }
.figures dd { display: flex; flex-wrap: wrap; align-items: baseline; column-gap: 0.5rem; margin: 0 }
.figures b { font-size: 1.2rem; font-weight: 600; font-variant-numeric: tabular-nums }
.figures small { color: var(--muted-foreground) }
.figures .hot dt { color: var(--hot) }
.figures .cold dt { color: var(--cold) }
.figures .over :is(b, small) { color: var(--destructive) }
