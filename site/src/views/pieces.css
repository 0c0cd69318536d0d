.trails, .lamp, .token, .omen { pointer-events: none }

polyline {
  fill: none;
  stroke-width: 4;
  stroke-linecap: round;
  stroke-linejoin: round;
  stroke-dasharray: 0.1 9;
}

.shadow { stroke: var(--glaze); stroke-width: 7 }

.lamp, .token { transition: translate 350ms ease-in-out, opacity 500ms 350ms }
.token.home { opacity: 0 }
.head { scale: 0.54; transition: scale 200ms }
.head.facing-west { scale: -0.54 0.54 }

.omen circle { stroke: var(--glaze); stroke-width: 2.5 }
.omen text { fill: var(--glaze); font: 700 16px system-ui, sans-serif; text-anchor: middle }

.flourish { fill: none; stroke-width: 5; animation: spread 900ms 300ms ease-out 2 }
@keyframes spread { to { scale: 3; opacity: 0 } }

.puzzled { fill: var(--alarm); stroke: var(--glaze); stroke-width: 5; paint-order: stroke; font: 800 34px system-ui, sans-serif; text-anchor: middle }
