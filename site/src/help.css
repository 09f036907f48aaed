.help { width: min(38rem, 100vw - 2rem); max-width: none }
h3 { font-size: 1.1rem }
li { margin-block: 0.25rem }

.dilution { display: grid; grid-template-columns: 1fr 1fr; gap: 0.6rem }
figure { margin: 0 }
figcaption { font-size: 0.8rem; text-align: center }
.dilution svg { width: 100%; height: auto; border-radius: 8px; background: #cdc4ac }
path { fill: none; stroke-linecap: round }
.stream { stroke: #f6fcfe; stroke-width: 15 }
.stain { stroke: var(--blue); stroke-width: 4; stroke-dasharray: 0 9 }
text { fill: var(--blue); font-size: 15px; font-weight: 700; text-anchor: middle }
.source circle { fill: var(--stone, white); stroke: white; stroke-width: 2 }
.source text { fill: var(--ink); font-size: 12.5px }
.source.blue text { fill: white }

.first-step, .worked { margin: 0; padding: 0.5rem 0.8rem; border-inline-start: 3px solid var(--gold); font-size: 0.875rem }
.worked strong { white-space: nowrap }
