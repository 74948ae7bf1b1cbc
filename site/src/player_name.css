.player { display: inline-flex; align-items: center; gap: 0.5em; min-width: 0 }
.player b { font-weight: 600; overflow-wrap: anywhere }
.player small { color: var(--primary-text); font-weight: 600 }

.rank {
  flex: none;
  min-width: 2.5em;
  padding: 0.2em 0.4em;
  border-radius: 1em;
  background: var(--rank-background, var(--muted));
  color: var(--rank-color, var(--foreground));
  font: 700 0.8em/1.4 var(--font-sans);
  font-variant-numeric: tabular-nums;
  text-align: center;
}
