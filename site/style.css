@import "stet/look";

@palette { color: #2f7d32; gray: warm }

:root {
  --radius: .75rem;
  --font-size: 1rem;
  --font-heading: ui-rounded, var(--font-sans);
}
@media (prefers-color-scheme: light) {
  :root { --background: #fcfaf3 }
}

.brand { font-family: var(--font-heading) }
.logo { width: 2.25rem }
h1, h2, hgroup p { overflow-wrap: anywhere }

.with-sidebar { display: grid; grid-template-columns: minmax(0, 1fr); gap: 1.25rem; align-items: start }
@media (min-width: 58rem) {
  .with-sidebar { grid-template-columns: minmax(0, 1fr) 21rem }
}

/* Signing in */
.sign-in { width: 100%; max-width: 24rem; margin-inline: auto }
.signed-out { visibility: hidden }
.sign-in-again { width: 26rem; border: 0; background: none; box-shadow: none }
.sign-in-again[open] { display: grid; gap: 1rem }
.sign-in-again > .row { order: -1 }
.sign-in-again::backdrop { background: var(--background) }
fieldset[name=code] { display: contents }
