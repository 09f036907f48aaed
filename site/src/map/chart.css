.layers { position: relative; width: 100%; user-select: none }
.layers :global(svg) { display: block; width: 100%; height: auto }
.play { position: absolute; inset: 0 }

.hovered, .selected { fill: none; stroke: var(--gold); stroke-linecap: round; stroke-linejoin: round }
.hovered { opacity: 0.3 }
.selected { opacity: 0.6 }
