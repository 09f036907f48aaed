.marker { cursor: pointer; outline: none }
text { text-anchor: middle; font-size: 12.5px; font-weight: 700; fill: var(--ink) }

.name, .pennant { pointer-events: none }
.target { fill: transparent }
.ring { fill: none; stroke: var(--ink); stroke-width: 3; opacity: 0 }
.marker:hover .ring { opacity: 0.4 }
.marker[aria-pressed="true"] .ring { opacity: 1; fill: var(--gold) }
.marker:focus-visible .target { stroke: var(--ink); stroke-width: 2; stroke-dasharray: 4 3 }
.cairn { fill: white; stroke: #47606f; stroke-width: 2.2 }
.faint { opacity: 0.25 }

.disc { fill: white; stroke: #b3c4cd; stroke-width: 1 }
.arc { fill: none; stroke: color-mix(in srgb, var(--stone) 70%, white); stroke-width: 2.6 }
.arc.crossed { stroke-width: 1.6; stroke-dasharray: 1.6 2.4 }
.cross { fill: color-mix(in srgb, var(--stone) 65%, black); stroke: white; stroke-width: 2.4; paint-order: stroke }
.name {
  font: italic 700 15px var(--font-heading);
  stroke: #fffdf7;
  stroke-width: 3.5;
  stroke-linejoin: round;
  paint-order: stroke;
}
.cleared text { fill: #66727a; font-weight: 400 }

.tag { --stone: #5d6870 }
.backing { fill: white; stroke: var(--ink); stroke-width: 1.2 }
.marker[aria-pressed="true"] .backing { stroke: var(--gold); stroke-width: 7; paint-order: stroke; fill: var(--ink) }
.share rect { fill: var(--stone) }
.share text { fill: white; font-size: 12px }
.share.absent rect { fill: color-mix(in srgb, var(--stone) 12%, white) }
.share.absent text { fill: var(--stone); font-weight: 400 }

.outcrop path { fill: var(--stone); stroke: white; stroke-width: 2; stroke-linejoin: round }
.outcrop .facets { fill: none; stroke-width: 0.8; opacity: 0.6 }
.pennant { fill: var(--stone); stroke: var(--ink); stroke-width: 1.6; stroke-linejoin: round }
.pennant.wrong { rotate: 50deg; opacity: 0.7 }

@media (prefers-reduced-motion: no-preference) {
  .pennant { transition: rotate 600ms 300ms }
  .pennant, .outcrop, .backing, .share { animation: pop 350ms cubic-bezier(0.3, 1.6, 0.6, 1) }
}

@media (width < 36rem) {
  .body { scale: 1.3 }
}

@keyframes pop { from { scale: 0.2 } }
