.round-progress { display: flex; flex-wrap: wrap; align-items: start; justify-content: space-between; gap: 1rem }
.round-progress > :global(hgroup) { flex: 1 1 16rem; min-width: 0 }
.round-progress > button { background: var(--gold); color: var(--night); font-weight: 600 }
.round-progress > button:hover { background: white }

/* Only the list scrolls, so that the buttons stay in reach. */
:global(dialog.reported[open]) { display: flex; flex-direction: column }
.list { min-height: 0; overflow-y: auto; border-block: 1px solid var(--border); overflow-wrap: anywhere }
.list small { white-space: normal }
