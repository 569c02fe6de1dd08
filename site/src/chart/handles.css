/* The button is larger than its ring, so it's easy to catch. The ring lets ratings show through. */
.handle { position: absolute; width: 28px; height: 28px; min-height: 0; padding: 0; translate: -50% -50%; border-radius: 50%; background: none; cursor: grab; touch-action: none }
.handle:active { cursor: grabbing }
.handle::before {
  content: ""; position: absolute; inset: 5px; border-radius: 50%;
  border: 2.5px solid var(--tone); background: color-mix(in srgb, var(--card) 45%, transparent); box-shadow: 0 0 0 1px var(--card);
  transition: inset 0.1s;
}
.handle:hover::before { inset: 3px }
.chosen::before { box-shadow: 0 0 0 5px color-mix(in srgb, var(--tone) 35%, transparent) }

.reading {
  display: none; position: absolute; z-index: 2; top: 100%; left: 75%; padding: 0.15rem 0.45rem; border-radius: 0.35rem;
  background: var(--foreground); color: var(--card); font-size: 0.75rem; white-space: nowrap; pointer-events: none;
}
.flipped .reading { left: auto; right: 75% }
.handle:is(:hover, :active, :focus-visible) .reading { display: block }
