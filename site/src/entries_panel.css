.entrant { display: flex; flex: 1; align-items: center; gap: 0.5rem; min-width: 0 }
.entrant .badge { flex: none; margin-inline-start: auto }
