.chart { display: grid; grid-template-columns: 3rem minmax(0, 1fr); padding-right: 0.5rem; font-variant-numeric: tabular-nums }
.caption {
  writing-mode: vertical-rl; rotate: 180deg; place-self: center start;
  font-size: 0.75rem; line-height: 1; color: var(--muted-foreground);
}

.leaders { position: relative; height: 2.6rem; margin: 0 0 0.75rem; padding: 0; list-style: none }
.leaders li {
  position: absolute; inset-block: 0; margin: 0; overflow: hidden; container-type: inline-size;
  display: grid; align-content: center; font-size: 0.75rem; line-height: 1.3; white-space: nowrap;
  border-left: 2px solid var(--tone); background: color-mix(in srgb, var(--tone) 13%, transparent);
}
.leaders li > * { padding-left: 0.4rem }
.leaders span { color: var(--muted-foreground) }

/* A narrow stretch only has room for the picture size, and a very narrow one for nothing. */
@container (width < 5.75rem) { .leaders li > * { opacity: 0 } }
@container (2rem < width < 5.75rem) {
  .leaders li::after { content: attr(data-size); position: absolute; inset: 0; display: grid; place-items: center; font-weight: 600 }
}

.axis { position: relative; height: 2.5rem; font-size: 0.75rem; color: var(--muted-foreground) }
.axis span { position: absolute; top: 0.3rem; translate: -50% }
.axis small { position: absolute; inset: auto 0 0; text-align: center; font-size: inherit }

@media (width < 40rem) { .axis span:nth-child(odd) { display: none } }

.notes { display: grid; gap: 0.3rem; font-size: 0.8rem; color: var(--muted-foreground) }
.key { display: flex; flex-wrap: wrap; gap: 0.25rem 1.1rem; margin: 0; padding: 0; list-style: none; color: var(--foreground) }
.key li { display: flex; align-items: center; gap: 0.4rem; margin: 0 }
.key li::before { content: "" }
.key-rating::before { width: 7px; height: 7px; border-radius: 50%; background: var(--input) }
.key-caller::before { width: 7px; height: 7px; border-radius: 50%; background: var(--readable) }
.key-edge::before { width: 1.3rem; height: 9px; border-radius: 5px; background: var(--highlight) }
.key-crossing::before { width: 9px; height: 9px; box-sizing: border-box; rotate: 45deg; border: 2px solid }
.key-stairs::before { width: 1.1rem; height: 9px; border: solid; border-width: 1.5px 0 0 1.5px }
