.card.timeline { gap: 0.25rem }
.controls { display: grid; grid-template-columns: auto 1fr 4.2rem; align-items: center; gap: 0.7rem }
input { width: 100%; min-width: 0 }
.year { text-align: end }
.year, .tally { font-variant-numeric: tabular-nums }
.tally { margin: 0; font-size: 0.875rem }
b { color: var(--stone-text) }
