.now { display: flex; flex-wrap: wrap; gap: 1rem }
.now > :global(.spotlight) { flex: 3 1 28rem; align-content: center; min-width: 0 }
.own-match { flex: 1 1 19rem; display: grid; grid-template-rows: auto 1fr; gap: 0.5rem; min-width: 0 }

.pips { display: flex; gap: min(0.375rem, 0.5%) }
.pips span { flex: 1; height: 0.5rem; border-radius: 1rem; background: rgb(255 255 255 / 0.2) }
.pips .done { background: var(--gold) }

.champion { grid-template-columns: auto 1fr; align-items: center; gap: 1.5rem }
.trophy { width: 4.5rem; height: 4.5rem; color: var(--gold); stroke-width: 1.25 }
