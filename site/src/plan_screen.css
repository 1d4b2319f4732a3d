.board { display: grid; grid-template-columns: minmax(0, 1fr) 21rem; gap: 2rem; align-items: start }
.strip .button { flex: none; box-shadow: inset 0 0 0 1px var(--input); background: var(--card) }
.under { display: flex; align-items: center; justify-content: space-between; margin-top: .5rem }

.left-out li { flex-wrap: nowrap; align-items: start }
.left-out h3 { margin-bottom: .25rem; font-size: 1.05rem; overflow-wrap: anywhere }
.left-out h3 a { color: inherit; text-decoration: none }
.left-out h3 a:hover { text-decoration: underline }
.facts { --gap: .25rem .5rem }
.theme { font-size: .8125rem }
.rivals { margin-top: .35rem; color: var(--muted-foreground); font-size: .8125rem }
.rivals :global(a) { color: inherit; text-decoration: underline }

@media (width < 60rem) {
  .board { grid-template-columns: minmax(0, 1fr) }
}
