.match { display: flex; flex-direction: column; gap: 0.5rem; padding: 1rem }
.match > * { margin-block: 0 }
.top { display: flex; align-items: start; justify-content: space-between; gap: 0.75rem }
.origin { padding-top: 0.125rem; overflow-wrap: anywhere }
.badge { flex: none }
.side { display: flex; align-items: center; justify-content: space-between; font-size: 1.05rem }
.lost { color: var(--muted-foreground) }
.lost :global(b) { font-weight: 400; text-decoration: line-through }
.remark { font: italic 1rem / 1.35 var(--font-heading); overflow-wrap: anywhere }
.news { font-size: 0.875rem; overflow-wrap: anywhere }
.match > .buttons { margin-top: auto; padding-top: 0.25rem }
.buttons:empty { display: none }
