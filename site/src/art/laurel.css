.wreath { flex: none; width: var(--size, 2rem); height: var(--size, 2rem); color: #4d3b29; fill: currentColor }
.earned { color: var(--gold) }
.stem { fill: none; stroke: currentColor; stroke-width: 1.6 }
