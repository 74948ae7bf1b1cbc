.shortlist { flex: 1 1 19rem; min-width: 0; align-content: start }
.listed { display: flex; flex: 1; align-items: center; gap: 0.5rem; min-width: 0 }
.listed .badge { flex: none; margin-inline-start: auto }

/* A centered dialog would move as its list grows. */
.editor { margin-top: 1rem }
.tiles { --tile-width: 9rem; gap: 0.5rem }
.pick { height: auto; min-height: 2.75rem; padding-inline: 0.5rem; text-align: start; white-space: normal }
.pick .listed { flex-wrap: wrap; row-gap: 0 }
.pick[aria-pressed=true] { border-color: var(--primary); box-shadow: 0 0 0 1px var(--primary) }

/* On a phone, a long list of candidates would push it out of sight. */
@media (max-width: 50rem) {
  .shortlist { order: -1 }
}
