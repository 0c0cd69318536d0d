.sketch { --clay: var(--papyrus); --paint: #94794f; display: block; width: 100%; border-radius: 3px; background: var(--papyrus) }
.border, .walked, .inked, .pencilled, .query, .here { fill: none; stroke-linecap: round; stroke-linejoin: round }
.border { stroke: #bda677; stroke-width: 4 }
.walked { stroke: #b5502a; stroke-width: 5; stroke-dasharray: 9 12 }
.inked { stroke: #27478c; stroke-width: 9 }
.pencilled { stroke: #94794f; stroke-width: 5; stroke-dasharray: 16 10 }
.query { stroke: #d0281a; stroke-width: 6 }
.here { stroke: #b5502a; stroke-width: 8 }
