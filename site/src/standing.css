.chips { display: inline-flex; flex-wrap: wrap; gap: .2rem; font-size: .75rem; font-variant-numeric: tabular-nums }
.chips > * { padding: 0 .35rem; border: 1px solid var(--border); border-radius: 4px; color: var(--muted-foreground) }
.chips mark { border-color: var(--foreground); background: var(--foreground); color: var(--background); font-weight: 600 }
