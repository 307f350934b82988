/* The choices cover the foot of a meadow that's too tall, clear of a phone's bottom bar. */
@media (min-height: 40rem) {
  .picker { --top-bar: 3.25rem; position: sticky; bottom: calc(var(--look-bars) - var(--top-bar) + .5rem) }
}
.picker .promise { flex: 1; font-size: .875rem }
.alert { padding-block: .4rem; font-size: .875rem }

.options { display: flex; flex-wrap: wrap; gap: .25rem }
.option { flex: 1 0 2.75rem; display: grid; gap: 0; justify-content: center; justify-items: center; min-width: max-content; padding: .15rem .25rem; border: 2px solid var(--border); border-radius: var(--radius) }
.option strong { font-size: 1.25rem; line-height: 1.2 }
.option small { color: inherit; font-size: .75rem; white-space: nowrap }
.option:enabled:hover { border-color: var(--primary) }
.option[aria-pressed=true] { border-color: var(--primary); background: var(--primary); color: var(--primary-foreground); opacity: 1 }
.promise { color: var(--muted-foreground) }
