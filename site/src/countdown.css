.time-left { font-variant-numeric: tabular-nums; white-space: nowrap }

/* It stays under the top bar when the page is scrolled, as it is to watch a fence. */
.clock-bar {
  position: sticky;
  top: 3.5rem;
  z-index: 2;
  display: flex;
  align-items: center;
  gap: .4rem;
  width: fit-content;
  margin: -.75rem 0 .1rem;
  padding: .05rem .6rem;
  border: 1px solid var(--primary);
  border-radius: 1rem;
  background: var(--background);
  font-size: .875rem;
}

/* Its line grows no taller, so that the choices don't move under a finger. */
.urgent { padding-inline: .25rem; border-radius: .25rem; font-size: 1.25em; font-weight: 800; line-height: 0 }
.urgent, .clock-bar:has(.urgent) { border-color: #b3261e; background: #b3261e; color: #fff }
.clock-bar:has(.urgent) { box-shadow: 0 0 0 2px #b3261e }
