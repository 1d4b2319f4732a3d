.controls { flex-wrap: nowrap }
.controls input { flex: 1; min-width: 0 }

.replay { display: grid; grid-template-columns: 20rem minmax(0, 1fr); gap: 1.5rem; align-items: start }
.commentary { --gap: .5rem }
.commentary h2 { overflow-wrap: anywhere }
.commentary ol { display: grid; gap: .4rem; margin: .25rem 0 0; padding: .75rem 0 0; border-top: 1px solid var(--border); list-style: none }

.years { display: grid; grid-template-columns: repeat(auto-fill, minmax(min(23rem, 100%), 1fr)); gap: 1rem }
.years .strip { --stamp-unit: 8px; grid-template-columns: minmax(0, 1fr); align-content: start; padding-bottom: 1.5rem }
.years .strip h2 { font-size: 1.5rem }
.changed { position: relative; border-radius: 2px; outline: 2px solid var(--primary); outline-offset: 3px }
.tag {
  position: absolute;
  bottom: -1rem;
  left: 50%;
  padding: 0 .5rem;
  translate: -50%;
  border-radius: 999px;
  background: var(--primary);
  color: var(--primary-foreground);
  font-size: .75rem;
  white-space: nowrap;
}

@media (prefers-reduced-motion: no-preference) {
  .changed { animation: arrive .35s ease-out }
}
@keyframes arrive { from { opacity: 0; scale: 1.25; rotate: -5deg } }

@media (width < 48rem) {
  .replay { grid-template-columns: minmax(0, 1fr) }
}
