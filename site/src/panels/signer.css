svg { display: block; width: 100%; height: 100%; overflow: visible; stroke-linecap: round; stroke-linejoin: round }
.backdrop { fill: #cfe3e2 }
.shirt { fill: #243a4d }
.sleeve { stroke: #1b2d3d; stroke-width: 17 }
.hair { fill: #33221c }
.skin, .palm { fill: #cf9468 }
.neck { fill: #b57b52 }
.palm { stroke: #8a5636; stroke-width: 1 }
.features { fill: none; stroke: #33221c; stroke-width: 1.8 }
.finger-edges { stroke: #8a5636; stroke-width: 7 }
.fingers { stroke: #cf9468; stroke-width: 5 }
.creases { fill: none; stroke: #8a5636; stroke-width: 0.8 }

/* A swing lasts a second, so its number of steps is the frame rate. The page says when it plays. */
.arm { transform-origin: 56px 108px; animation: wave 1s -0.5s infinite alternate; animation-play-state: var(--waving, paused) }
@keyframes wave { from { rotate: -14deg } to { rotate: 14deg } }
@media (prefers-reduced-motion: reduce) { .arm { animation: none } }
