.drives { display: grid; grid-template-columns: 19rem minmax(0, 38rem); gap: 1.5rem; align-items: start }
nav { display: grid; gap: 2px }
nav a { display: flex; align-items: center; justify-content: space-between; gap: 0.5rem; padding: 0.5rem 0.75rem; border-radius: var(--radius); color: inherit; text-decoration: none }
nav a:hover, nav a[aria-current] { background: var(--muted) }
nav a[aria-current] { color: var(--primary-text); font-weight: 600 }
form { gap: 0.6rem }
.drive { display: grid; grid-template-columns: 1fr 6.5rem 4rem; align-items: center; gap: 0.25rem 0.75rem }

@media (max-width: 48rem) {
  .drives { grid-template-columns: minmax(0, 1fr) }
  nav { display: flex; overflow-x: auto; white-space: nowrap }
}
