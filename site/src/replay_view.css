.commentary { display: grid; grid-template-columns: auto minmax(0, 1fr); gap: .25rem 1rem; margin: 0 }
dt { color: var(--muted-foreground) }
dd { margin: 0; overflow-wrap: anywhere }
