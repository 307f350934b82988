.mascot { width: 7rem }
.match { color: inherit; text-decoration: none }
.match:hover { border-color: var(--primary) }
