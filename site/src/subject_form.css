.subject-form { position: relative; max-width: 62rem; padding-inline-end: 20rem }
.preview {
  --stamp-unit: 18px;
  position: absolute;
  inset-block-start: 0;
  inset-inline-end: 0;
  padding: 2rem;
  border-radius: var(--radius);
  background: var(--album);
}

@media (width < 52rem) {
  .subject-form { padding-inline-end: 0 }
  .preview { display: none }
}

.year-choices .row { gap: .5rem }
.year-choices label {
  display: flex;
  align-items: center;
  gap: .6rem;
  padding: .5rem .9rem;
  border: 1px solid var(--border);
  border-radius: var(--radius);
  background: var(--card);
  cursor: pointer;
}
.year-choices label:has(:checked) { border-color: var(--primary); box-shadow: 0 0 0 1px var(--primary) }
.year-choices small { display: block; color: var(--muted-foreground); font-weight: 400 }
textarea { min-height: 6rem }
