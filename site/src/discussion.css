.remark { display: grid; grid-template-columns: auto minmax(0, 1fr) auto; gap: .75rem; align-items: start }
.remark p { white-space: pre-line; overflow-wrap: anywhere }
form { gap: .5rem }
