.welcome { display: grid; grid-template-columns: repeat(auto-fit, minmax(min(24rem, 100%), 1fr)); min-height: 100dvh }
.pitch { display: grid; align-content: center; gap: 1.5rem; padding: clamp(1.5rem, 6vw, 5rem); background: var(--curtain); color: var(--on-curtain) }
.headline { font: 600 clamp(1.7rem, 4vw, 3rem) / 1.15 var(--font-heading) }
.door { display: grid; align-content: center; gap: 1rem; padding: 1.5rem }

/* The steps are drawn as stops along a road. */
ol { margin: 0; padding: 0 0.4rem; list-style: none; font-size: 1.1rem }
li { position: relative; margin: 0; padding: 0 1.5rem 1.25rem; border-inline-start: 2px dashed var(--footlights); line-height: 1.2 }
li:last-child { border-color: transparent; padding-bottom: 0 }
li::before { content: ""; position: absolute; inset-inline-start: -9px; width: 16px; height: 16px; border-radius: 50%; background: var(--footlights) }
