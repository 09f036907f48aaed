.fan { fill: var(--stone); fill-opacity: 0.7; stroke: white; stroke-width: 0.05 }
.beacon { fill: none; stroke: var(--ink); stroke-width: 3; stroke-dasharray: 7 6.1; transform-box: fill-box; transform-origin: center }

@media (prefers-reduced-motion: no-preference) {
  .beacon { animation: close-in 700ms ease-out }
}

@keyframes close-in { from { scale: 5; opacity: 0 } }
