header { flex-wrap: nowrap; align-items: start }
hgroup { display: flex; flex-wrap: wrap; align-items: baseline; gap: 0 1rem }
@media (max-width: 40rem) {
  h1 { font-size: 1.35rem }
}

/* The title leaves room for the clover too, and for the news that a sheep has gone. */
.fence-open h1 { display: -webkit-box; -webkit-box-orient: vertical; -webkit-line-clamp: 2; overflow: hidden }
.fence-open.crowded h1 { -webkit-line-clamp: 1 }
