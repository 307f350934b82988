.options { display: grid; grid-template-columns: repeat(auto-fit, minmax(4.4rem, 1fr)); gap: .5rem }
.option { display: grid; gap: 0; justify-content: center; justify-items: center; padding: .5rem .25rem; border: 2px solid var(--border); border-radius: var(--radius) }
.option strong { font-size: 1.35rem; line-height: 1.2 }
.option small { color: inherit; font-size: .75rem; white-space: nowrap }
.option:hover { border-color: var(--primary) }
.option[aria-pressed=true] { border-color: var(--primary); background: var(--primary); color: var(--primary-foreground) }
.promise { color: var(--muted-foreground) }
