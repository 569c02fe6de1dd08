/* The button is larger than the ring that it shows, so that it's easy to catch. */
.handle { position: absolute; width: 28px; height: 28px; min-height: 0; padding: 0; translate: -50% -50%; border-radius: 50%; background: none; cursor: grab; touch-action: none }
.handle:active { cursor: grabbing }
.handle::before {
  content: ""; position: absolute; inset: 6px; border-radius: 50%;
  background: var(--card); border: 3px solid var(--tone); box-shadow: 0 1px 3px #0004; transition: inset 0.1s;
}
.handle:hover::before { inset: 4px }
.chosen::before { background: var(--tone); border-color: var(--card); outline: 2px solid var(--tone) }

.reading {
  display: none; position: absolute; z-index: 2; top: 100%; left: 75%; padding: 0.15rem 0.45rem; border-radius: 0.35rem;
  background: var(--foreground); color: var(--card); font-size: 0.75rem; white-space: nowrap; pointer-events: none;
}
.flipped .reading { left: auto; right: 75% }
.handle:is(:hover, :active, :focus-visible) .reading { display: block }
