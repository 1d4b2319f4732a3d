.years li { align-items: center }
.years h2 { flex: 0 0 4.5rem; align-self: center; margin: 0; font-size: 1.75rem }
.years form { flex: 1 1 13rem }
.years .input { flex: 0 0 8rem; padding-inline-end: .75rem }
