hgroup p { font-size: 0.85rem }
ol { display: grid; grid-template-columns: repeat(auto-fit, minmax(7.75rem, 1fr)); gap: 1.25rem 1rem; margin: 0; padding: 0; list-style: none }
ol:hover { --waving: running }
li { position: relative; display: grid; grid-template: auto auto auto auto 1fr auto / minmax(0, 1fr); max-width: 18rem; margin: 0; font-variant-numeric: tabular-nums }
h3 { grid-area: 2 / 1; margin-top: 0.6rem; font-size: 1.15rem }
li > p { margin: 0; color: var(--muted-foreground) }
.needs { font-size: 0.85rem }

/* The shares line up, however many lines are above them. */
li > :last-child { grid-row: 6 }

.picture { position: relative; aspect-ratio: 8 / 5; overflow: hidden; border-radius: 0.6rem }
.no-step .picture { display: grid; place-items: center; background: var(--secondary); color: var(--muted-foreground); font-size: 1.6rem }
.number, .score { position: absolute; border-radius: 0.4rem; font-weight: 700 }
.number { top: 0.4rem; left: 0.4rem; display: grid; place-items: center; width: 1.5rem; height: 1.5rem; background: var(--tone); color: var(--card) }
.score { right: 0.4rem; bottom: 0.4rem; padding: 0.05rem 0.45rem; background: #fff; color: #0b5d59; font-size: 0.75rem }
.score.low { background: #ffd98a; color: #5c3a00 }

.track { display: block; height: 5px; margin: 0.5rem 0 0.25rem; overflow: hidden; border-radius: 3px; background: var(--secondary) }
.track span { display: block; height: 100%; background: var(--tone); transition: width 0.2s }
.share { font-weight: 600 }

.pin { grid-area: 2 / 1; place-self: end }
.pin[aria-pressed="true"] { background: var(--primary); color: var(--primary-foreground) }

.unkept { display: grid; grid-template-columns: minmax(0, 1fr); gap: 0 }
.unkept > p { margin: 0 }
