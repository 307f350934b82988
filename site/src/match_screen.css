header { flex-wrap: nowrap; align-items: start }
hgroup { display: flex; flex-wrap: wrap; align-items: baseline; gap: 0 1rem }
