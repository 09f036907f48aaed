.place { position: relative; outline: none }
/* In this corner it takes no room, and stays under the finger whichever place it selects. */
.undo { position: absolute; top: 1.5rem; inset-inline-end: 1rem; translate: 0 -50% }
:global(.playing) h2 { margin-inline-end: 5.25rem }
.about { font-size: 0.875rem }
:global(.playing) .about { min-height: 2lh }
/* Under the map, the buttons come before the tray, so that they're in reach without scrolling. */
@media (width < 56rem) {
  :global(.playing) .about { min-height: 0 }
  .place :global(.tray) { order: 1 }
}

.outcome { display: grid; align-items: center; min-height: 2.9rem }

.reading { display: grid; grid-template-columns: 1fr 1fr auto; gap: 0.5rem; margin: 0 }
.reading div { display: flex; flex-wrap: wrap; align-content: start; align-items: baseline; column-gap: 0.3rem }
dt, dd { margin: 0; color: var(--stone-text, var(--muted-foreground)) }
dt { order: 1; font-size: 0.875rem; font-weight: 600 }
.share { font-size: 1.3rem; font-weight: 700; line-height: 1.2 }
.amount { order: 2; width: 100%; font-size: 0.8rem; color: var(--muted-foreground) }
