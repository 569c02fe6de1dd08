.plot { position: relative; height: clamp(17rem, 42vh, 28rem); user-select: none; touch-action: pan-y pinch-zoom }
svg, .grid { position: absolute; inset: 0; width: 100%; height: 100%; max-width: none; overflow: visible }
path { fill: none; vector-effect: non-scaling-stroke; stroke-linecap: round; stroke-linejoin: round; pointer-events: none }

.level, .upright, .too-low, .crossing { position: absolute }
.level { inset-inline: 0; border-top: 1px solid var(--gridline) }
.level span { position: absolute; right: calc(100% + 0.5rem); translate: 0 -50%; font-size: 0.75rem; color: var(--muted-foreground) }
.upright { inset-block: 0; border-left: 1px solid var(--gridline) }

.too-low {
  inset-inline: 0; bottom: 0;
  border-top: 1.5px dashed var(--unreadable);
  background: linear-gradient(color-mix(in srgb, var(--unreadable) 9%, transparent), transparent 70%);
}
.too-low span { position: absolute; right: 0.5rem; top: 0.25rem; font-size: 0.75rem; font-weight: 600; color: var(--warning) }

.stairs { stroke: var(--foreground); stroke-width: 1.5px; opacity: 0.8 }
.under-stairs { fill: var(--foreground); opacity: 0.04 }
.edge { stroke: var(--highlight); stroke-width: 11px }
.curve { stroke: var(--tone); stroke-width: 2px }
.ratings { stroke: var(--tone); stroke-width: 4px; opacity: 0.3 }
.reach { stroke: transparent; stroke-width: 14px; pointer-events: stroke; cursor: move }
.setting:hover .curve, .chosen .curve { stroke-width: 3.25px }
.chosen .ratings { stroke-width: 6.5px; opacity: 0.75 }
.barred .curve { stroke-dasharray: 2 6; opacity: 0.75 }

.prompt { position: absolute; inset: 45% 1rem auto; text-align: center; color: var(--muted-foreground) }

.crossing {
  width: 9px; height: 9px; translate: -50% -50%; rotate: 45deg;
  background: var(--card); border: 2px solid var(--foreground); pointer-events: none;
}
