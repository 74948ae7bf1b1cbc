.entrant { display: flex; flex: 1; align-items: center; gap: 0.5rem; min-width: 0 }
.entrant .badge { flex: none; margin-inline-start: auto }

/* On a phone, a long ranking would push a player's one card out of sight. */
@media (max-width: 50rem) {
  aside:has(> :only-child) { order: -1 }
}
