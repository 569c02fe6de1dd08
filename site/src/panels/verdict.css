.verdict h2 { font-size: 1.4rem; font-weight: 400; letter-spacing: -0.015em }
ul { display: flex; flex-wrap: wrap; gap: 0.25rem 1rem; margin: 0; padding: 0; list-style: none; font-variant-numeric: tabular-nums }
li { margin: 0; color: var(--muted-foreground) }
li b { color: var(--foreground) }
li::before { content: ""; display: inline-block; width: 0.6rem; height: 0.6rem; margin-right: 0.4rem; border-radius: 50%; background: var(--tone) }

.shares { display: flex; gap: 2px; width: 100%; height: 0.5rem; overflow: hidden; border-radius: 1rem; background: var(--muted) }
.shares span { min-width: 3px; background: var(--tone); transition: flex-grow 0.2s }
.reserve-cost { width: 100%; font-size: 0.85rem; color: var(--muted-foreground) }
