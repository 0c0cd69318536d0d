.board { display: block; width: 100%; height: 100%; user-select: none }

/* The colours of the floors, figures and walls, in the labyrinth and in its key. In the dark, figures
   are clay on glaze. In the lamplight, they're glaze on clay. */
.unknown { --clay: #171a24; --paint: #d9834a; --stone: #666b7c }
.remembered { --clay: #4a2c1c; --paint: #f0a066; --stone: #c98549 }
.in-sight { --clay: #dd8743; --paint: #1c120d; --stone: #fbeed0 }
.mapped { --stone: var(--ink) }

.floor { fill: var(--clay); shape-rendering: crispEdges }
.floor, .figure :global(*) { transition: fill 350ms, stroke 350ms }
.grout { fill: none; stroke: #fff; stroke-opacity: 0.045 }

.figure { pointer-events: none }
.entrance { scale: 0.88; animation: enter 300ms ease-out }
.figure.landmark:not(.in-sight) { --paint: #d8cdb6 }
@keyframes enter { from { scale: 0.3; opacity: 0 } }

.daylight { fill: var(--gold) }
.in-sight .daylight { fill: #fff6d6 }
.daylight text { fill: var(--glaze); font: 700 11px system-ui, sans-serif; text-anchor: middle }
.countdown { fill: #f0a066; font: 600 14px system-ui, sans-serif; text-anchor: middle }

.groove { stroke: var(--stone); stroke-width: 3; stroke-dasharray: 4 7.3; opacity: 0.8 }
.unknown .groove { opacity: 0.55 }

.slab {
  fill: var(--stone);
  stroke: var(--glaze);
  stroke-width: 2;
  scale: 0 1;
  transform-origin: -44px 0;
  transition: scale 300ms ease-in-out, fill 350ms;
}

.shut .slab { scale: 1 }
.belied { fill: none; stroke: var(--alarm); stroke-width: 3; stroke-dasharray: 7 5 }
.spare-stone { fill: var(--lean); stroke: var(--glaze); stroke-width: 3; stroke-linejoin: round }

.nudge { fill: #f4c55c33; stroke: var(--gold); stroke-width: 3; pointer-events: none; animation: beckon 900ms infinite alternate }
@keyframes beckon { to { opacity: 0.25 } }

.masonry { pointer-events: none }
.outer { fill: none; stroke: #8a7458; stroke-width: 13 }
.pillar { fill: #a38b69; stroke: var(--glaze); stroke-width: 2 }
.masonry text { fill: var(--faded); font: 13px system-ui, sans-serif; text-anchor: middle }

.legend {
  display: grid;
  grid-template-columns: auto auto;
  gap: 0 0.9rem;
  margin: 0;
  padding: 0;
  color: var(--faded);
  font-size: 0.75rem;
  list-style: none;
}

.legend li { margin: 0 }
.sample { display: inline-block; width: 1.5rem; margin-right: 0.3rem; vertical-align: middle }
.sample .floor { stroke: var(--edge); stroke-width: 2 }

/* What can be clicked lights up under the pointer. */
.target { fill: transparent; transition: fill 120ms }
.room, .gate { outline: none }
.gate, .has-player, .placing .free { cursor: pointer }
.gate.in-sight, .placing .room.in-sight { cursor: not-allowed }
.placing .gate { pointer-events: none }
.placing .free:not(.in-sight) .target { stroke: var(--gold); stroke-opacity: 0.3; stroke-width: 1.5 }

@media (hover: hover) {
  .gate:not(.in-sight):hover { --stone: var(--gold) }
  .gate:not(.in-sight):hover .groove { stroke-width: 8; opacity: 0.9 }
  .placing .free:not(.in-sight):hover .target { fill: #f4c55c40 }
}

.board :is(.room, .gate)[role]:focus-visible .target { stroke: #fff; stroke-width: 3; stroke-opacity: 1 }
