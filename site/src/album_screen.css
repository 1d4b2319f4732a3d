.contents { display: flex; flex-wrap: wrap; gap: 1.25rem 2.5rem }
.stamps small { display: block; margin-top: .5rem; text-align: center }
.passed-over { flex: 1 1 18rem }
.passed-over h3 { font-size: 1.05rem }
.passed-over ul { display: grid; gap: .5rem; margin: .5rem 0 0; padding: 0; list-style: none }
