.true-load { display: flex; justify-content: space-between; gap: 0.5rem; margin: 0 }
dt { color: var(--stone-text, var(--muted-foreground)); font-size: 0.875rem; font-weight: 600 }
dd { margin: 0; font-size: 0.875rem; font-variant-numeric: tabular-nums }
