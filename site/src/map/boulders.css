path { fill: none; stroke-linecap: round }
.plain-stones { stroke: #6b675f; stroke-width: 3 }
.rims { stroke: white; stroke-width: 8 }
.blue-stones { stroke: var(--blue); stroke-width: 6.4 }
.red-stones { stroke: var(--red); stroke-width: 6.4 }
