.sections { display: flex; gap: clamp(0.9rem, 3vw, 1.75rem); overflow-x: auto; border-bottom: 1px solid var(--border) }
.sections a { padding: 0.5rem 0; border-bottom: 3px solid transparent; border-radius: 0; color: var(--muted-foreground); font-weight: 550; text-decoration: none; white-space: nowrap; outline-offset: -2px }
.sections a:hover { color: var(--foreground) }
.sections a[aria-current] { border-color: var(--primary-text); color: var(--primary-text) }
@media print { .sections { display: none } }
