.leg { display: grid; grid-template-columns: 1fr auto; gap: 0.25rem 1rem }
.track, small { grid-column: 1 / -1 }
.track { height: 6px; border-radius: 3px; background: var(--border) }
.used { height: 100%; border-radius: inherit; background: var(--on-open) }
.over .used { background: var(--destructive) }
.over b { color: var(--destructive) }
