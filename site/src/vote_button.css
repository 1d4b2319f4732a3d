.vote { position: relative; z-index: 1; min-width: 3.4rem; border-radius: 999px; font-variant-numeric: tabular-nums }
.vote[aria-pressed=false] { box-shadow: inset 0 0 0 1px var(--border); background: var(--card) }
.vote[aria-pressed=true] { background: var(--primary); color: var(--primary-foreground) }
.vote[aria-pressed=true] :global(svg) { fill: currentColor }
