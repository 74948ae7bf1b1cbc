.spotlight { align-content: center; gap: 1.75rem }
h2 { text-wrap: wrap }
.tiles { --tile-width: 17rem; gap: 1.5rem }
li { display: flex; gap: 0.875rem; margin: 0 }
.symbol { flex: none; width: 1.625rem; height: 1.625rem; color: var(--gold) }
h2 span { display: inline-block; color: var(--gold); font-style: italic }
