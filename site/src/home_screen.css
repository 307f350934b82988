.mascot { width: 7rem }
.match { color: inherit; text-decoration: none }
.match:hover { border-color: var(--primary) }
.parade {
  display: grid;
  flex-basis: 100%;
  grid-template-columns: repeat(auto-fill, 2.9rem);
  gap: .4rem;
  padding: .5rem .6rem;
  border-radius: var(--radius);
  background: linear-gradient(#9bd06b70, #82bf57a0);
}

/* Finished matches come last on a phone, and under the current ones on a wide screen. */
@media (min-width: 58rem) {
  .with-sidebar { grid-template-rows: auto 1fr }
  aside { grid-row: span 2 }
}
