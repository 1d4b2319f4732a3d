.limits { grid-column: 1 / -1; flex-basis: 100%; display: flex; flex-wrap: wrap; align-items: center; gap: .35rem; margin: .25rem 0 0; font-size: .875rem }
:global(.strip) .limits .badge { background: var(--card) }
