text { fill: var(--foreground); dominant-baseline: central }

.frame { fill: var(--card); stroke: color-mix(in srgb, var(--muted-foreground) 45%, transparent) }
.band { fill: var(--muted) }
.arrow { fill: none; stroke: var(--primary-text); stroke-width: 1.75; stroke-linecap: round; stroke-linejoin: round }
.caption { fill: var(--muted-foreground); font-size: 11.5px; font-style: italic }
.aside { fill: var(--muted-foreground); font-size: 10.5px; text-anchor: end }
.disc { fill: var(--muted) }
.seed { font-size: 11px; font-weight: 700; text-anchor: middle }
.name { font-size: 13px; font-weight: 600 }

.beaten .name { fill: var(--muted-foreground); font-weight: 400; text-decoration: line-through }
.me .disc { fill: var(--primary) }
.me .seed { fill: var(--primary-foreground) }

.open .frame { stroke-dasharray: 4 3 }
.turn .frame { stroke: var(--primary-text); stroke-width: 2; stroke-dasharray: none }
.turn .aside { fill: var(--primary-text) }

.regret .frame { stroke: var(--regret) }
.regret .band { fill: var(--regret-tint) }
.regret .arrow { stroke: var(--regret) }
.regret :is(.caption, .aside) { fill: var(--regret) }

.crowned rect { fill: var(--gold) }
.crowned text { fill: var(--night); font: 700 19px var(--font-heading); text-anchor: middle }
