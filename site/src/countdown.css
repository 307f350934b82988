.time-left { font-variant-numeric: tabular-nums; white-space: nowrap }

/* It stays under the top bar when the page is scrolled, as it is to watch a fence. */
.clock-bar {
  position: sticky;
  top: 3.5rem;
  z-index: 2;
  display: flex;
  align-items: center;
  gap: .4rem;
  width: fit-content;
  margin: -.75rem 0 .1rem;
  padding: .05rem .6rem;
  border: 1px solid var(--primary);
  border-radius: 1rem;
  background: var(--background);
  font-size: .875rem;
}
