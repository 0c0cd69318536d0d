.tondo { --clay: var(--terracotta); --paint: var(--glaze); display: block; width: 100% }
.clay { fill: var(--clay) }
.flame { fill: #fff3cf; transform-origin: 136px 0; animation: flicker 900ms ease-in-out infinite alternate }
.load { transform-origin: 30px -78px; animation: teeter 2.6s ease-in-out infinite alternate }
@keyframes flicker { to { scale: 0.85 1.15 } }
@keyframes teeter { from { rotate: -2deg } to { rotate: 2deg } }
