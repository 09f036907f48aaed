.ranges { display: grid; grid-template-columns: 1fr 1fr; gap: 0.5rem; margin: 0 }
.ranges div { padding-inline-start: 0.5rem; border-inline-start: 3px solid var(--stone) }
dt, dd { margin: 0; line-height: 1.3 }
dt { color: var(--stone-text); font-size: 0.8rem }
dd { font-size: 0.95rem; font-weight: 600 }
