.verdict { --gap: .75rem }
.shifts, .obstacles, .advice { margin: 0; padding-inline-start: 1.1rem; list-style: disc }
h3 { font-size: 1.05rem }
