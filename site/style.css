@import "stet/look";

/* The build works out the page's colors from this one. `stet doc PAGE-PARTS.look` has the other settings, and the classes. */
@palette { color: #8c2740; gray: warm }

/* A village hall's stage: a red curtain, and warm footlights. */
:root {
  --font-heading: "Iowan Old Style", "Palatino Linotype", Palatino, Georgia, serif;
  --font-size: 15px;
  --curtain: #58182b;
  --on-curtain: #fdf4e7;
  --footlights: #f0b64a;
  --open: light-dark(#e5f2e1, #1b3020);
  --on-open: light-dark(#1f5a2c, #a9dfb0);
}

.masthead { display: flex; align-items: center; gap: 0.75rem; padding: 0.6rem clamp(1rem, 3vw, 2rem); border-bottom: 3px solid var(--footlights); background: var(--curtain); color: var(--on-curtain) }
.masthead :is(a, button) { color: inherit; text-decoration: none; white-space: nowrap }
.masthead button:hover { background: #fff2 }
.masthead :focus-visible { outline-color: var(--footlights) }
.wordmark { display: flex; align-items: center; gap: 0.5rem; font: 600 clamp(0.95rem, 3vw, 1.15rem) var(--font-heading) }
.wordmark svg { color: var(--footlights) }
@media print { .masthead { display: none } }

.stats { margin-bottom: 0.75rem }
.stats > div { padding-top: 0; border: 0 }
.list small { white-space: normal }

.with-aside { display: grid; gap: 1.5rem; align-items: start }
@media (min-width: 64rem) {
  .with-aside { grid-template-columns: minmax(0, 1fr) 20rem }
  .with-aside > aside { order: 1 }
}

/* A notice is too narrow for three buttons beside a hall's name. */
.vacancy .candidates > li { flex-wrap: wrap }
.vacancy .candidates > li > div:first-child { flex-basis: 100% }

.tour-form { max-width: 40rem }
.tour-form [role=combobox] { width: 100% }
.pair { display: grid; grid-template-columns: 1fr 1fr; gap: 0.4rem 1rem }
.pair > small { grid-column: 1 / -1 }
.notes { white-space: pre-line; overflow-wrap: anywhere }

.sign-in { width: 100%; max-width: 24rem; margin-inline: auto }
.signed-out { visibility: hidden }
.sign-in-again { width: 26rem; border: 0; background: none; box-shadow: none }
.sign-in-again[open] { display: grid; gap: 1rem }
.sign-in-again > .row { order: -1 }
.sign-in-again::backdrop { background: var(--background) }
fieldset[name=code] { display: contents }
