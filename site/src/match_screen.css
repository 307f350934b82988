header { flex-wrap: nowrap; align-items: start }
hgroup { display: flex; flex-wrap: wrap; align-items: baseline; gap: 0 1rem }
@media (max-width: 40rem) {
  h1 { font-size: 1.35rem }
}
