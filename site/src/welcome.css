.welcome { display: grid; gap: 2rem 3.5rem; align-content: center; align-items: center; min-height: 100dvh }
h1 { font-size: clamp(2.2rem, 6vw, 3.5rem); line-height: 1.05 }
.pitch { color: var(--muted-foreground); font-size: 1.15rem }

@media (min-width: 56rem) {
  .welcome { grid-template-columns: minmax(0, 1fr) 23rem }
}
