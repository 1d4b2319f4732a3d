.subject-form { max-width: 44rem }
.year-choices .row { gap: .5rem }
.year-choices label {
  display: flex;
  align-items: center;
  gap: .6rem;
  padding: .5rem .9rem;
  border: 1px solid var(--border);
  border-radius: var(--radius);
  background: var(--card);
  cursor: pointer;
}
.year-choices label:has(:checked) { border-color: var(--primary); box-shadow: 0 0 0 1px var(--primary) }
.year-choices small { display: block; color: var(--muted-foreground); font-weight: 400 }
textarea { min-height: 6rem }
