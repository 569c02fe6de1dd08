.pins { display: flex; align-items: center; gap: 0.6rem; padding-block: 0.45rem }
.pins p { flex: 1 }
