path { stroke-linecap: round; stroke-linejoin: round }
g path, .river { fill: none; stroke: currentColor }
.snowfield { fill: currentColor }
.ice-edge { color: #55707f }
.ice-shade { color: #c2e3ee }
.ice { color: #f6fcfe }
.moraines { color: #6f8d9c; stroke-width: 0.55; opacity: 0.55 }
.river { color: #b4e2e0; stroke-width: 7 }
