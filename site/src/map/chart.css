.layers { position: relative; width: 100%; user-select: none }
.layers :global(svg) { display: block; width: 100%; height: auto }

/* A layer of its own lets this change without the mountains being painted again. */
.play { position: absolute; inset: 0; will-change: opacity }

.hovered, .selected { fill: none; stroke: var(--gold); stroke-linecap: round; stroke-linejoin: round }
.hovered { opacity: 0.3 }
.selected { opacity: 0.6 }
