.chart { display: grid; grid-template-columns: 3rem minmax(0, 1fr); padding-right: 0.5rem; font-variant-numeric: tabular-nums }
.caption {
  writing-mode: vertical-rl; rotate: 180deg; place-self: center start;
  font-size: 0.75rem; line-height: 1; color: var(--muted-foreground);
}

.leaders { position: relative; height: 2.6rem; margin: 0 0 0.75rem; padding: 0; list-style: none }
.leaders li {
  position: absolute; inset-block: 0; margin: 0; overflow: hidden; container-type: inline-size;
  display: grid; align-content: center; font-size: 0.75rem; line-height: 1.3; white-space: nowrap;
  border-left: 2px solid var(--tone); background: color-mix(in srgb, var(--tone) 13%, transparent);
}
.leaders li > * { padding-left: 0.4rem }
.leaders span { color: var(--muted-foreground) }
@container (width < 5.5rem) { .leaders li > * { opacity: 0 } }

.axis { position: relative; height: 2.5rem; font-size: 0.75rem; color: var(--muted-foreground) }
.axis span { position: absolute; top: 0.3rem; translate: -50% }
.axis small { position: absolute; inset: auto 0 0; text-align: center; font-size: inherit }
