.tallies { display: grid; grid-template-columns: 1fr 1fr; gap: 1rem }

.tally { display: grid; grid-template-columns: 1fr auto; gap: 0.25rem; font-size: 0.875rem }
.tally span { color: var(--muted-foreground) }
.tally b { font-weight: 600; font-variant-numeric: tabular-nums }
.tally progress { grid-column: span 2; width: 100%; height: 0.35rem }
