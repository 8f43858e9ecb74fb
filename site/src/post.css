.post { display: grid; grid-template-columns: auto minmax(0, 1fr); gap: .75rem; overflow-wrap: anywhere }
.byline { color: var(--muted-foreground); font-size: .8125rem }
.byline strong { color: var(--foreground) }
.words { white-space: pre-line }
