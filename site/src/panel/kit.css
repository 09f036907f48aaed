.ready { border-color: var(--ink); background: var(--gold); color: var(--ink); font-weight: 700 }
.stops { display: flex; align-items: center; justify-content: space-between; gap: 0.75rem }
.pips { display: flex; gap: 4px }
.pips i { width: 13px; height: 13px; border: 2px solid; border-radius: 50%; background: var(--gold) }
.pips .spent { background: none; opacity: 0.25 }
