.tickets { display: grid; grid-template-columns: repeat(auto-fill, minmax(min(19rem, 100%), 1fr)); gap: 1rem }
.ticket { display: grid; gap: 0.5rem; justify-items: start; align-content: start; border-inline-start: 6px solid var(--primary); color: inherit; text-decoration: none; overflow-wrap: anywhere }
.ticket:hover { background: var(--muted) }
.ticket h3 { font-size: 1.3rem }
