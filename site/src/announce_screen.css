.stories { overflow-wrap: anywhere }
.stories h3 { margin-bottom: .25rem; font-size: 1.05rem }
.stories p { max-width: 70ch; white-space: pre-line }
