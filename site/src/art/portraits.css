.skin { fill: #f8e6c8; stroke: #1c120d; stroke-width: 1.5; stroke-linejoin: round }
.locks, .eye { fill: #1c120d }
.gray .locks { fill: #b9b2a8; stroke: #1c120d; stroke-width: 1.5; stroke-linejoin: round }
.band { fill: none; stroke: #e5622e; stroke-width: 3.5 }
.rim { fill: none; stroke: #1c120d; stroke-width: 5 }
.portrait-icon { flex: none; width: var(--size, 3rem); height: var(--size, 3rem) }
