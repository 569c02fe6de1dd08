.crowd { position: relative; height: 5.5rem; border-bottom: 1px solid var(--input) }
.crowd:focus-visible { outline: 2px solid var(--ring); outline-offset: 2px }
svg { position: absolute; inset: 0; width: 100%; height: 100%; overflow: visible; will-change: transform }
.divide { position: absolute; inset-block: 0; border-left: 1px solid color-mix(in srgb, var(--foreground) 30%, transparent) }
.dots { fill: none; stroke: var(--tone); stroke-width: 6.5px; stroke-linecap: round; vector-effect: non-scaling-stroke }
.dense .dots { stroke-width: 3px }

@media (width < 40rem) { .dots { stroke-width: 4px } }
