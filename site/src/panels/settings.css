.panel { gap: 0.5rem }
.settings { display: grid; gap: 1px; margin: -3px -0.6rem; padding: 3px; list-style: none }
li { margin: 0 }
li button { display: flex; align-items: center; gap: 0.6rem; width: 100%; min-height: 1.9rem; padding: 0 0.5rem; border-radius: 0.45rem }
li button::before { content: ""; width: 1.1rem; height: 4px; border-radius: 2px; background: var(--tone) }
li button:hover { background: var(--muted) }
li button[aria-pressed="true"] { background: color-mix(in srgb, var(--tone) 14%, transparent) }
li b { font-weight: 500 }
li small { margin-left: auto; color: var(--muted-foreground) }

.tools { display: grid; gap: 0.5rem; padding-top: 0.6rem; border-top: 1px solid var(--border) }
.lead { margin-bottom: -0.3rem; font-size: 0.8rem }
.fit { font-size: 0.8rem; color: var(--muted-foreground) }
.fit b { color: var(--foreground) }
.buttons { display: grid; grid-template-columns: 1fr 1fr; gap: 0.4rem }

/* Beside the chart there's room for every setting. Under it, a long list scrolls. */
@media (width < 62rem) { .settings { max-height: 13rem; overflow-y: auto } }
