.road { --dates: 6.25rem; max-width: 42rem; padding: 0; list-style: none }
.road li { margin: 0; break-inside: avoid }
.stretch { margin-inline-start: var(--dates); padding: 0.9rem 0; padding-inline-start: 1.5rem; border-inline-start: 3px dashed var(--input); font-size: 0.92rem }
.stop { display: grid; grid-template-columns: var(--dates) 1fr; align-items: center }
.stop time { color: var(--muted-foreground); font-weight: 600 }
.stop h3 { display: flex; align-items: center; gap: 1rem; margin: 0; font-size: 1.25rem }
.stop h3::before { content: ""; flex: none; box-sizing: border-box; width: 19px; height: 19px; margin-inline-start: -8px; border: 4px solid var(--primary); border-radius: 50%; background: var(--footlights) }
