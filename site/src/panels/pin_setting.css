.pin-setting { max-width: 18rem; margin-top: 0.4rem }
label { gap: 0.15rem; font-size: 0.85rem }
select { width: 100%; min-width: 0 }
.unsent { margin: 0; color: var(--muted-foreground); font-size: 0.85rem }
.unsent:not(:empty) { margin-top: 0.3rem }
