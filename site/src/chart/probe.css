.hairline, .readout { position: absolute; pointer-events: none }
.hairline { inset-block: 0; border-left: 1px dashed var(--input) }
.readout {
  right: 0.5rem; bottom: 0.5rem; display: grid; grid-template-columns: auto 9.5rem; gap: 0.1rem 0.75rem; margin: 0; padding: 0.5rem 0.7rem;
  border: 1px solid var(--border); border-radius: 0.5rem; background: var(--popover); font-size: 0.8rem; white-space: nowrap;
}
dt { color: var(--muted-foreground); font-weight: 400 }
dd { margin: 0; font-weight: 600 }
