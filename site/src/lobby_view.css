.code { font: 700 1.75rem/1.2 ui-monospace, monospace; letter-spacing: .08em; user-select: all }
.flock li { flex-wrap: nowrap; padding-block: .5rem }

.barn { display: grid; grid-template-columns: repeat(auto-fit, minmax(8.25rem, 1fr)); gap: .5rem }
.stall { display: grid; align-content: start; justify-content: start; gap: .1rem; padding: .6rem .75rem; border: 2px solid var(--border); border-radius: var(--radius); text-align: start }
.stall:enabled:hover { border-color: var(--primary) }
.stall:disabled { opacity: .45 }
