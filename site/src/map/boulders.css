path { fill: none; stroke-linecap: round }
.plain-stones { stroke: #6b675f; stroke-width: 3 }
.rims { stroke: white; stroke-width: 9 }
.blue-stones { stroke: var(--blue); stroke-width: 7.2 }
.red-stones { stroke: var(--red); stroke-width: 7.2 }
.riding .plain-stones { stroke: #7d7a73; stroke-width: 3.2 }
.trail { stroke: var(--stone); stroke-width: 6; opacity: 0.35 }
