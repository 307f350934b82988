.sheep-art { display: block; width: 100%; height: auto; overflow: visible }
.sheep-label { display: inline-flex; align-items: center; gap: .5rem; min-width: 0; max-width: 100%; font-weight: 600; vertical-align: middle }
.sheep-label .sheep-art { flex: none; width: 2.25rem }
.name { overflow: hidden; text-overflow: ellipsis; white-space: nowrap }

/* A black face would vanish on a dark card. */
@media (prefers-color-scheme: dark) {
  .sheep-art { filter: drop-shadow(0 0 1px #fff9) }
}
