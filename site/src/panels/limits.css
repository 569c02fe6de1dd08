label { gap: 0.15rem }
label > span:has(output) { display: flex; justify-content: space-between }
output { font-weight: 700; font-variant-numeric: tabular-nums }
input[type="range"] { width: 100% }

fieldset { display: grid; gap: 0.3rem; min-width: 0; margin: 0; padding: 0; border: 0 }
legend { margin-bottom: 0.2rem; padding: 0 }
small { color: var(--muted-foreground) }

.choices { display: grid; grid-template-columns: repeat(8, minmax(0, 1fr)); gap: 3px }
.choice { position: relative; display: flex; flex-direction: column; align-items: stretch; justify-content: end; gap: 0; height: 4.6rem; text-align: center }
.choice input { position: absolute; inset: 0; width: 100%; height: 100%; margin: 0; opacity: 0; cursor: pointer }
.average { font-size: 0.7rem; color: var(--muted-foreground); font-variant-numeric: tabular-nums }
.bar { border-radius: 0.3rem 0.3rem 0 0; background: var(--secondary) }
.choice b { padding: 0.1rem; border-radius: 0 0 0.3rem 0.3rem; background: var(--accent) }
.choice:hover .bar { background: var(--accent) }
.choice:has(:checked) .average { color: var(--foreground); font-weight: 700 }
.choice:has(:checked) .bar { background: color-mix(in srgb, var(--readable) 45%, transparent) }
.choice:has(:checked) b { background: var(--primary); color: var(--primary-foreground) }
.choice:has(:focus-visible) { outline: 2px solid var(--ring); outline-offset: 1px; border-radius: 0.3rem }
