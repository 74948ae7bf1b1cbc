svg { display: block; width: 100%; height: auto; background: var(--background) }

/* Reversing the row makes it start out scrolled to its end. */
.scroller { display: flex; flex-direction: row-reverse; overflow-x: auto }
.scroller svg { flex: none; width: var(--natural-width); max-width: none; margin-inline-end: auto }

.lane { fill: color-mix(in srgb, var(--muted) 70%, transparent) }
.current .lane { fill: color-mix(in srgb, var(--primary) 9%, transparent) }
.heading { fill: var(--muted-foreground); font-size: 11px; font-weight: 700; letter-spacing: 0.08em; text-anchor: middle; text-transform: uppercase }
.current .heading { fill: var(--primary-text) }

.route { fill: none; stroke: color-mix(in srgb, var(--muted-foreground) 60%, transparent); stroke-width: 1.5; stroke-linejoin: round }
.route.upset { stroke: var(--upset-line); stroke-width: 3 }
.route.mine { stroke: var(--primary-text); stroke-width: 3 }

@media (prefers-reduced-motion: no-preference) {
  .placed { transition: transform 0.6s }
  .route { transition: d 0.6s }
}

.legend { gap: 0.375rem 1.5rem; padding: 0; color: var(--muted-foreground); font-size: 0.8125rem; list-style: none }
.legend li { display: flex; align-items: center; gap: 0.5rem; margin: 0 }
.swatch { width: 1.5rem; height: 0.875rem; border-radius: 4px }
.swatch.regret { border: 1px solid var(--regret); background: var(--regret-tint) }
.swatch.line { height: 3px }
.swatch.upset { background: var(--upset-line) }
.swatch.mine { background: var(--primary-text) }
