.stats { margin-bottom: 2rem }
.stats dt { color: var(--primary-text); font-weight: 600 }
.stats dt + dd { font-size: 1.5rem; overflow-wrap: anywhere }
