.vote { position: relative; z-index: 1; min-width: 3.4rem; border-radius: 999px; font-variant-numeric: tabular-nums }
.vote[aria-pressed=false] { border-color: var(--border); background: var(--card) }
.vote[aria-pressed=true] { border-color: var(--primary); background: var(--primary); color: var(--primary-foreground) }
.vote[aria-pressed=true] :global(svg) { fill: currentColor }
