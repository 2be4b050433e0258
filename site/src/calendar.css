.calendar { display: grid; grid-template-columns: repeat(7, minmax(0, 1fr)); gap: 6px }
.weekday { padding-inline: 0.6rem; color: var(--muted-foreground); font-size: 0.75rem; font-weight: 600; letter-spacing: 0.06em; text-transform: uppercase }

.night { display: flex; flex-direction: column; align-items: stretch; justify-content: space-between; gap: 0.3rem; height: auto; min-height: 5.5rem; padding: 0.5rem 0.6rem; border: 1px solid var(--border); border-radius: var(--radius); text-align: start; white-space: normal }
.night:hover { box-shadow: 0 0 0 2px var(--footlights) }
.date b { margin-inline-end: 0.25rem; font: 600 1.25rem var(--font-heading) }
.date small { color: inherit }
.label { overflow: hidden; font-size: 0.85rem; line-height: 1.2; text-overflow: ellipsis }

.open { border-color: color-mix(in srgb, var(--on-open) 35%, transparent); background: var(--open); color: var(--on-open) }
.booked, .trouble { border-color: transparent; background: light-dark(var(--curtain), #7d2440); color: var(--on-curtain); font-weight: 600 }
.trouble { box-shadow: inset 0 -6px var(--footlights) }
.taken { background: color-mix(in srgb, var(--primary) 9%, var(--background)); color: var(--primary-text) }
.held { border: 2px dashed var(--footlights); background: color-mix(in srgb, var(--footlights) 18%, var(--background)) }
.closed, .night_off { color: var(--muted-foreground) }
.night_off { background: repeating-linear-gradient(135deg, var(--muted) 0 6px, transparent 6px 12px) }

@media (max-width: 40rem) {
  .calendar { gap: 2px }
  .weekday { padding-inline: 0.15rem }
  .night { min-height: 4.5rem; padding: 0.25rem 0.15rem }
  .date b { margin-inline-end: 0.1rem; font-size: 0.95rem }
  .date small, .label { font-size: 0.62rem; letter-spacing: -0.02em }
}
