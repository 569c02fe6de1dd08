.rail { position: relative; height: 3.25rem; background: var(--muted); border-block: 1px solid var(--border); user-select: none; isolation: isolate }
.tag {
  position: absolute; top: 38%; translate: -50% -50%; display: flex; align-items: center; justify-content: center; gap: 0.15rem;
  min-width: 1.7rem; height: 1.7rem; padding: 0 0.35rem; border-radius: 0.5rem;
  background: var(--tone); color: var(--card); font-size: 0.85rem; font-weight: 700; box-shadow: 0 0 0 2px var(--muted);
  cursor: ew-resize; touch-action: none; z-index: 1;
}
.tag:focus-visible { outline: 2px solid var(--ring); outline-offset: 2px; z-index: 2 }

/* It's wider than a step's tag and lies under it, so that both can be picked up when they're close. */
.stepless {
  z-index: 0; font-size: 0.7rem; white-space: nowrap;
  background: var(--card); color: var(--foreground); border: 1.5px dashed var(--muted-foreground);
}
.tag small { position: absolute; top: 100%; font-size: 0.7rem; font-weight: 600; color: var(--foreground) }

@media (width < 40rem) {
  .tag { min-width: 1.4rem; padding: 0 0.2rem }
  .tag small { font-size: 0.6rem }
}
