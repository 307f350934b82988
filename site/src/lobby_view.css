.code { font: 700 1.75rem/1.2 ui-monospace, monospace; letter-spacing: .08em; user-select: all }
.flock li { flex-wrap: nowrap; padding-block: .5rem }
