.vacancy { --gap: 0.75rem; border-top: 5px solid var(--footlights) }
.notes { font-style: italic }
