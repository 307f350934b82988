@import "stet/look";

@palette { color: #2f7d32; gray: warm }

:root {
  --radius: .75rem;
  --font-size: 1rem;
  --font-heading: ui-rounded, var(--font-sans);
}
@media (prefers-color-scheme: light) {
  :root { --background: #fcfaf3 }
}

.brand { font-family: var(--font-heading) }
.logo { width: 2.25rem }
h1, h2, hgroup p { overflow-wrap: anywhere }

.with-sidebar { display: grid; grid-template-columns: minmax(0, 1fr); gap: 1.25rem; align-items: start }
@media (min-width: 58rem) {
  .with-sidebar { grid-template-columns: minmax(0, 1fr) 21rem }
}

/* The game needs the room, so a screen's parts sit closer together than the look has them. */
.shell > main { gap: 1rem; padding-top: 1.25rem }
[role=tablist] { flex-wrap: wrap; row-gap: 0 }
.card.stack { --gap: .75rem }

.compact :is(th, td) { height: auto; min-width: 0; padding: .3rem .4rem; vertical-align: middle; white-space: nowrap }
.compact td.total { font-weight: 700 }
.compact tr { height: auto }
.compact tbody tr:last-child > * { border-bottom: 0 }

/* At an open fence, a long name or title is cut short, so that it can't push the clover out of
   sight. The title gives up a line for the news that a sheep has gone. */
.short-name { display: inline-block; max-width: min(36vw, 20rem); overflow: hidden; text-overflow: ellipsis; vertical-align: top; white-space: nowrap }
.short-title { display: -webkit-box; -webkit-box-orient: vertical; -webkit-line-clamp: 2; overflow: hidden }
.short-title.one-line { -webkit-line-clamp: 1 }

/* A long name is cut short, so that it can't push the points out of sight. */
.compact td:has(.sheep-label) { width: 100%; min-width: 9.25rem; max-width: 0 }

/* Signing in */
.sign-in { width: 100%; max-width: 24rem; margin-inline: auto }
.signed-out { visibility: hidden }
.sign-in-again { width: 26rem; border: 0; background: none; box-shadow: none }
.sign-in-again[open] { display: grid; gap: 1rem }
.sign-in-again > .row { order: -1 }
.sign-in-again::backdrop { background: var(--background) }
fieldset[name=code] { display: contents }
