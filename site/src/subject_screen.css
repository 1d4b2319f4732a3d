.subject { --stamp-unit: 18px; display: grid; grid-template-columns: auto minmax(0, 1fr); gap: 2.5rem; align-items: start }
.subject > .stack { --gap: 1.25rem }
.mount { display: grid; place-items: center; padding: 2rem; border-radius: var(--radius); background: var(--album) }
.actions { justify-content: center }
.actions:empty { display: none }
h1 { overflow-wrap: anywhere }
.story { font-size: 1rem; line-height: 1.55; white-space: pre-line; overflow-wrap: anywhere }

@media (width < 48rem) {
  .subject { --stamp-unit: 12px; grid-template-columns: minmax(0, 1fr); gap: 1.25rem }
  .mount { padding: 1rem }
}
