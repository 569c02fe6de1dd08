.rail { position: relative; height: 2.75rem; background: var(--muted); border-block: 1px solid var(--border); user-select: none }
.tag {
  position: absolute; top: 50%; translate: -50% -50%; display: flex; align-items: center; justify-content: center; gap: 0.15rem;
  min-width: 1.7rem; height: 1.7rem; min-height: 0; padding: 0 0.35rem; border: 0; border-radius: 0.5rem;
  background: var(--tone); color: var(--card); font-size: 0.85rem; font-weight: 700; box-shadow: 0 0 0 2px var(--muted);
}
